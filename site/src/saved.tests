import test_tabs { BrowserTab, css, open_blank_tab, open_tab, role }
import ./helpers { chosen, gentle_key, save_bests, save_one_day, start, tile, tiles, week_key }

with test_tabs

fn stars(tab: BrowserTab) -> List<Int> {
  List.filled_by(5, at => tab.count(css("[role=tab]:nth-child({at + 1}) .is-earned")))
}

test "the one-day game's best becomes Tuesday's, and its mute setting stays" {
  tab = open_blank_tab()
  save_one_day(tab, 1500, is_muted: true)
  tab.visit("/")
  expect chosen(tab) == "Monday" and tab.is_visible("Unmute") and stars(tab) == [0, 2, 0, 0, 0]
  tab.click("Unmute")
  tab.reload()
  expect tiles(tab)[..4]
    == ["Monday No best", "Tuesday 1,500", "Wednesday No best", "Thursday Earn 400 on Wed"]
}

test "muting is remembered, and M undoes it" {
  tab = start()
  tab.click("Mute")
  tab.reload()
  expect tab.is_visible("Unmute")
  tab.press("m")
  expect tab.is_visible("Mute")
}

test "the switch starts off and is remembered, and the bests and the mute setting stay as they were" {
  (tab, has_played) = (open_blank_tab(), each(false, true))
  if has_played {
    save_one_day(tab, 1500, is_muted: true)
    save_bests(tab, [700])
  }

  tab.visit("/")
  expect not tab.is_checked("Gentle ride")
  for is_on in [true, false] {
    tab.click("Gentle ride")
    tab.reload()
    expect tab.is_checked("Gentle ride") == is_on and tab.is_visible("Unmute") == has_played
    expect tab.texts(css("[role=tab] small"))[..2].join(" ")
      == if has_played { "700 1,500" } else { "No best No best" }
  }
}

test "a tab with an older version, which has no switch, can't turn it off by saving" {
  tab = open_tab("/")
  tab.click("Gentle ride")
  save_one_day(tab, 0, is_muted: true)
  save_bests(tab, [700])
  tab.reload()
  expect tab.is_checked("Gentle ride")
}

test "a save that can't be read is passed over, and the others still open" {
  tab = open_blank_tab()
  tab.store(:local, week_key, `{"bests":[["mon`)
  tab.store(:local, gentle_key, "maybe")
  save_one_day(tab, 1500, is_muted: true)
  tab.visit("/")
  expect tiles(tab)[..2] == ["Monday No best", "Tuesday 1,500"]
  expect not tab.is_disabled(tile(:wednesday))
  expect not tab.is_checked("Gentle ride") and tab.is_visible("Unmute")
}
