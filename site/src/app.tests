import test_tabs { wait }
import ./helpers { harbor_color, start }

with test_tabs

const dolly_teal = "5fe3cf"
const marigold_orange = "ffa840"

test "the opening parcels sit on their senders' roofs, in their addressees' colors" {
  tab = start()
  wait(1s)
  expect harbor_color(tab, -4.75, -1.05) == dolly_teal
  expect harbor_color(tab, 9.2, -10.7) == marigold_orange
}
