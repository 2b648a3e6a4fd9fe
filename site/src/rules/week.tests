fn open_days(week: Week) -> List<Day> { Day.all.filter(day => week.is_open(day)) }

test "a new week starts on Monday, with Monday and Tuesday open" {
  expect open_days(Week()) == [:monday, :tuesday] and Week().first_choice() == :monday
}

test "400 coins open the next day, 399 don't, and a poorer day takes nothing back" {
  var week = Week()
  week.finish(:tuesday, 1500)
  week.finish(:wednesday, 399)
  expect open_days(week) == [:monday, :tuesday, :wednesday]
  expect week.open_day_after(:wednesday) is none
  week.finish(:wednesday, 400)
  expect week.open_day_after(:wednesday) == Day.thursday
  week.finish(:wednesday, 100)
  expect open_days(week) == [:monday, :tuesday, :wednesday, :thursday]
  expect Day.all.map(day => week.best(day)) == [0, 1500, 400, 0, 0]
}

test "the choice moves on as each day earns 400 coins, and stays on Friday" {
  var week = Week(), choices = List<Day>()
  for day in Day.all {
    week.finish(day, 399)
    expect week.first_choice() == day
    week.finish(day, 400)
    choices.push(week.first_choice())
  }

  expect choices == [:tuesday, :wednesday, :thursday, :friday, :friday]
}
