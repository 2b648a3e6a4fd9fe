import test_tabs { open_blank_tab }
import ./helpers { gentle_key, save_one_day, tile, tiles, week_key }

with test_tabs

test "a save that can't be read is passed over, and the others still open" {
  tab = open_blank_tab()
  tab.store(:local, week_key, `{"bests":[["mon`)
  tab.store(:local, gentle_key, "maybe")
  save_one_day(tab, 1500, is_muted: true)
  tab.visit("/")
  expect tiles(tab)[..2] == ["Monday No best", "Tuesday 1,500"]
  expect not tab.is_disabled(tile(:wednesday))
  expect not tab.is_checked("Gentle ride") and tab.is_visible("Unmute")
}
