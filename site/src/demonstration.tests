// The day that the pilot plays behind the title.
import test_tabs { BrowserTab, css, open_tab, wait }
import ./helpers { FixedSeed, chosen, gentle_key, shrink_window, speed_percent, tile, tiles }
import ./pixels { dolly_teal, harbor_color }
import ./seeds { Seeds }

with test_tabs, Seeds = FixedSeed { seed: 1 }

// Watches for three seconds, by when the tide has begun to rise.
fn watch_tuesday(frame_rate: Int) -> BrowserTab {
  tab = open_tab("/")
  tab.set_frame_rate(frame_rate)
  tab.click(tile(:tuesday))
  wait(3s)
  expect tab.texts(css(".tide")) == ["Tide +0.2 m, rising"]
  tab
}

test "the demonstration begins its day again at dark, with no results and no best" {
  set_time_limit(10m)
  tab = watch_tuesday(4)
  shrink_window(tab)
  wait(180s)
  expect tab.count(css("dialog")) == 0 and chosen(tab) == "Tuesday"
  expect tab.texts(css(".tide")) == ["Tide +0.2 m, rising"]
  expect tiles(tab)[1] == "Tuesday No best" and tab.is_disabled(tile(:wednesday))
}

test "the demonstration goes on if its own day is chosen again, and starts afresh for another" {
  tab = watch_tuesday(5)
  tab.click(tile(:tuesday))
  expect tab.texts(css(".tide")) == ["Tide +0.2 m, rising"]
  tab.click(tile(:monday))
  tab.click(tile(:tuesday))
  expect tab.texts(css(".tide")) == ["Tide 0.0 m, rising"]
}

test "the pilot works the ride behind the title, and its takings aren't the player's" {
  tab = open_tab("/")
  tab.set_frame_rate(10)
  wait(3s)
  expect harbor_color(tab, -4.75, -1.05) != dolly_teal
  tab.click("Start the shift")
  expect tab.texts(css(".coins b")) == ["0"]
}

test "the demonstration starts its day afresh when the switch is flipped, here or in another tab" {
  set_time_limit(2m)
  tab = open_tab("/")
  tab.set_frame_rate(5)
  tab.click(tile(:tuesday))
  for is_here in [true, false] {
    wait(3s)
    expect tab.texts(css(".tide")) == ["Tide +0.2 m, rising"]
    if is_here { tab.click("Gentle ride") } else { tab.store(:local, gentle_key, "false") }

    expect tab.texts(css(".tide")) == ["Tide 0.0 m, rising"] and speed_percent(tab) == 0
    expect tab.is_checked("Gentle ride") == is_here
  }
}
