import test_tabs { css, open_tab }

test "the day opens on a warm horizon over a blue sea" with test_tabs {
  tab = open_tab("/")
  (sky, sea) =
    (tab.color_at(css("#harbor"), 400.0, 290.0), tab.color_at(css("#harbor"), 5.0, 790.0))
  expect sky.r > sky.b and sea.b > sea.r
}
