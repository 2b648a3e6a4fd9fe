// The day that the pilot plays behind the title.
import test_tabs { BrowserTab, css, open_tab, wait }
import ./helpers { FixedSeed, chosen, shrink_window, tile, tiles }
import ./seeds { Seeds }

with test_tabs, Seeds = FixedSeed { seed: 1 }

// Watches for three seconds, by when the tide has begun to rise.
fn watch_tuesday(frame_rate: Int) -> BrowserTab {
  tab = open_tab("/")
  tab.set_frame_rate(frame_rate)
  tab.click(tile(:tuesday))
  wait(3s)
  expect tab.texts(css(".tide")) == ["Tide +0.2 m, rising"]
  tab
}

test "the demonstration begins its day again at dark, with no results and no best" {
  set_time_limit(10m)
  tab = watch_tuesday(4)
  shrink_window(tab)
  wait(180s)
  expect tab.count(css("dialog")) == 0 and chosen(tab) == "Tuesday"
  expect tab.texts(css(".tide")) == ["Tide +0.2 m, rising"]
  expect tiles(tab)[1] == "Tuesday No best" and tab.is_disabled(tile(:wednesday))
}

test "the demonstration goes on if its own day is chosen again, and starts afresh for another" {
  tab = watch_tuesday(5)
  tab.click(tile(:tuesday))
  expect tab.texts(css(".tide")) == ["Tide +0.2 m, rising"]
  tab.click(tile(:monday))
  tab.click(tile(:tuesday))
  expect tab.texts(css(".tide")) == ["Tide 0.0 m, rising"]
}
