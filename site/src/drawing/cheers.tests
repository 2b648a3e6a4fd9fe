import test_tabs { BrowserTab, wait }
import ../driving { make_first_delivery, make_first_pickup, make_two_pickups }
import ../helpers { FixedSeed, start }
import ../pixels { bright_gold, pickup_cream, pixel }
import ../seeds { Seeds }

with test_tabs, Seeds = FixedSeed { seed: 1 }

// The shape of each sign in a plain font, as five rows of three cells. That's coarse enough to take
// a small 6 for a 0, so the tests here pay neither.
const signs: List<(Text, Text)> = [
  ("+", ".#. .#. ### .#. .#."),
  ("0", "### #.# #.# #.# ###"),
  ("1", "##. .#. .#. .#. ###"),
  ("2", "### ..# .#. #.. ###"),
  ("3", "### ..# .## ..# ###"),
  ("4", "..# .## #.# ### ..#"),
  ("5", "### #.. ### ..# ###"),
  ("6", "### #.. ### #.# ###"),
  ("7", "### ..# .#. .#. .#."),
  ("8", "### #.# ### #.# ###"),
  ("9", "### #.# ### ..# ###"),
]

type Dot = (Int, Int)

// Reads what's written in one color, in a box of the harbor's pixels. An empty column ends a sign.
fn read_text(tab: BrowserTab, hue: Str, corner: Dot, size: Dot) -> Text {
  var text = "", dots = List<Dot>()
  for x in corner.0..=corner.0 + size.0 {
    column = range_of(corner.1, size.1).filter(y => pixel(tab, "#harbor", F64(x), F64(y)) == hue)
    dots.append(column.map(y => (x, y)))
    if column.is_empty() and not dots.is_empty() {
      text.add(likeliest_sign(dots))
      dots.clear()
    }
  }

  text
}

fn range_of(first: Int, count: Int) -> List<Int> { List.filled_by(count, step => first + step) }

// Counts the dots in each cell, and picks the shape that fits them best. A row takes four places,
// as it does in `signs`.
fn likeliest_sign(dots: [Dot]) -> Text {
  columns = parts_of(dots.map(dot => dot.0), 3)
  rows = parts_of(dots.map(dot => dot.1), 5)
  var counts = List.filled(20, 0)
  for at in 0..dots.size { counts[rows[at] * 4 + columns[at]] += 1 }
  best = signs.max_by(((_, shape)) => {
    cells = range_of(0, shape.size).filter(cell => shape[cell] == '#')
    cells.sum(cell => counts[cell]).pow(2) * 100 / cells.size
  })

  best?.0 else panic("there are no signs")
}

// Cuts the span of the values into equal parts, and says which part each one is in.
fn parts_of(values: [Int], parts: Int) -> List<Int> {
  (low, high) = (values.min() else panic("no dots"), values.max() else panic("no dots"))
  values.map(value => ((value - low) * 2 + 1) * parts / ((high - low + 1) * 2))
}

test "a pickup's pay is written over its sender" {
  set_time_limit(2m)
  tab = start()
  make_first_pickup(tab)
  wait(500ms)
  expect read_text(tab, pickup_cream, (324, 484), (40, 28)) == "+2"
}

test "the pay that's written includes the streak" {
  set_time_limit(2m)
  tab = start()
  make_two_pickups(tab)
  wait(500ms)
  expect read_text(tab, pickup_cream, (603, 293), (40, 28)) == "+4"
}

test "a delivery's pay is written in gold over its addressee, and then goes" {
  set_time_limit(5m)
  tab = start()
  make_first_pickup(tab)
  fee = make_first_delivery(tab).fee

  // It's read at once, before it rises to where the chairs' gold rims pass behind it.
  expect read_text(tab, bright_gold, (530, 456), (72, 40)) == "+{fee}"
  wait(1500ms)
  expect read_text(tab, bright_gold, (530, 436), (72, 60)) == ""
}
