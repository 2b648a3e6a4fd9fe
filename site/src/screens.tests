import test_tabs { css, wait }
import ./driving { drive, make_first_delivery, make_first_pickup, make_two_pickups, pilot_page }
import ./helpers {
  FixedSeed, one_day_key, open_with_bests, save_bests, save_one_day, shrink_window, start,
  start_hurried, tile, tiles, wait_for_results,
}
import ./rules/shift { Shift }
import ./seeds { Seeds }

with test_tabs, Seeds = FixedSeed { seed: 1 }

test "a whole day ends in its results, and its takings are remembered" {
  set_time_limit(10m)
  tab = start()
  make_first_pickup(tab)
  _ = make_first_delivery(tab)
  wait(4s)
  coins = tab.texts(css(".coins b"))[0]
  wait_for_results(tab)
  expect tab.texts(css(".results dd"))[..2] == [coins, "1"]
  expect tab.is_visible("Apprentice") and tab.is_visible("That's your best Tuesday yet!")
  expect tab.is_visible("Earn 400 coins in a day to make Courier.")

  expect tab.texts(css(".results button")) == ["Work Tuesday again", "Back to the title"]
  tab.click("Work Tuesday again")
  expect tab.texts(css(".today h2")) == ["Tuesday"]
  expect tab.texts(css(".clock")) == ["3:00"] and tab.texts(css(".coins b")) == ["0"]
  tab.reload()
  expect tab.texts(tile(:tuesday)) == ["Tuesday {coins}"]
}

test "a day that earns nothing has results, but no best" {
  set_time_limit(10m)
  tab = start_hurried(day: :monday)
  wait_for_results(tab)
  expect tab.texts(css(".results dd")) == ["0", "0", "×0"] and tab.count(css(".best")) == 0
  expect tab.is_visible("On to Tuesday")
  tab.click("Back to the title")
  expect tiles(tab)[0] == "Monday No best"
}

test "a day is the best yet only if it beats the best, and not if it ties" {
  set_time_limit(10m)
  (best, words) = each((2, "Your best Monday: 2 coins"), (1, "That's your best Monday yet!"))
  tab = open_with_bests([best])
  tab.set_frame_rate(10)
  tab.click("Start the shift")
  make_first_pickup(tab)
  wait_for_results(tab)
  expect tab.texts(css(".results dd"))[0] == "2" and tab.texts(css(".best")) == [words]
}

test "during the fireworks there's no tea break, and the best is already saved" {
  set_time_limit(10m)
  tab = start(day: :monday)
  make_first_pickup(tab)
  shrink_window(tab)
  tab.set_frame_rate(4)
  wait(179s)
  tab.press("p")
  expect tab.texts(css(".clock")) == ["0:00"] and tab.count(css("dialog")) == 0
  tab.click("Pause")
  expect tab.count(css("dialog")) == 0
  tab.reload()
  expect tiles(tab)[0] == "Monday 2"
}

test "the top rank has three stars, and its results name no further rank"
    with Seeds = FixedSeed { seed: 19 } {
  set_time_limit(10m)
  tab = start_hurried()
  var shift = Shift(:tuesday, 19, :full)
  pilot_page(tab, edit shift, 180_000, 250)
  wait(3s)
  expect tab.texts(css(".results h2")) == ["Harbor Legend"] and tab.count(css(".is-earned")) == 3
  expect tab.texts(css(".results dd")) == ["2,466", "58", "×5"]
  expect tab.count(css(".goal")) == 0 and tab.is_visible("On to Wednesday")
}

test "a poor day leaves the best alone, and a late press doesn't skip its results" {
  set_time_limit(10m)
  tab = start()
  tab.store(:local, one_day_key, `{"best_coins":1500}`)
  make_two_pickups(tab)
  wait_for_results(tab)
  tab.press("space")
  expect tab.texts(css(".results dd")) == ["6", "0", "×2"]
  expect tab.texts(css(".best")) == ["Your best Tuesday: 1,500 coins"]
  expect tab.texts(css(".advice")) == List.filled(7, "Too late")
  expect tab.count(css(".results .stars span")) == 3 and tab.count(css(".is-earned")) == 0
  expect tab.is_visible("On to Wednesday")
  tab.press("escape")
  expect tab.is_visible("Start the shift")
}

test "a day of sweeping slowly up and down earns one star, which opens the next day for good" {
  set_time_limit(10m)
  tab = start_hurried()
  for press in 0..240 {
    held = if press % 24 < 10 { 500ms } else { 250ms }
    drive(tab, held)
    wait(750ms - held)
    if press % 24 == 23 { wait(500ms) }
  }

  expect tab.is_visible("Courier") and tab.count(css(".is-earned")) == 1
  expect tab.is_visible("Earn 1,200 coins in a day to make Postmaster.")
  expect tab.is_visible("Tuesday is over") and not tab.is_visible("Gentle")

  coins = tab.texts(css(".results dd"))[0]
  tab.click("On to Wednesday")
  expect tab.texts(css(".today h2")) == ["Wednesday"] and tab.texts(css(".clock")) == ["3:00"]
  tab.reload()
  expect tiles(tab)[..4]
    == ["Monday No best", "Tuesday {coins}", "Wednesday No best", "Thursday Earn 400 on Wed"]
}

test "a poor Friday changes no best, even one that another tab saves meanwhile, and leads no further" {
  set_time_limit(10m)
  tab = open_with_bests([400, 400, 400, 400, 400])
  tab.set_frame_rate(10)
  tab.click("Start the shift")
  make_first_pickup(tab)

  // One tab finishes a better Monday, and another, which still has the one-day game, a better day.
  save_bests(tab, [900, 400, 400, 400, 400])
  save_one_day(tab, 700)
  wait_for_results(tab)
  expect tab.texts(css(".best")) == ["Your best Friday: 400 coins"]
  expect tab.texts(css(".results button")) == ["Work Friday again", "Back to the title"]
  tab.click("Back to the title")
  tab.reload()
  expect tab.texts(css("[role=tab] small")) == ["900", "700", "400", "400", "400"]
}
