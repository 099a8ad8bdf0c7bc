const table_of_three: List<Tide> = [
  Tide { minute: 10, height_mm: 100 },
  Tide { minute: 13, height_mm: -100 },
  Tide { minute: 16, height_mm: 0 },
]

test "the tide is rounded down, as it falls and as it rises" {
  expect List.filled_by(7, at => tide_mm(table_of_three, 10 + at))
    == [100, 33, -34, -100, -67, -34, 0]
}

test "a table has to be in order, and cover the time" {
  check_tides(table_of_three, 10, 16)
  expect check_tides(table_of_three, 9, 16) fails :no_tide_for(9)
  expect check_tides(table_of_three, 10, 17) fails :no_tide_for(17)
  expect check_tides([], 10, 16) fails :no_tide_for(10)
  expect check_tides(table_of_three.reversed(), 10, 16) fails :tide_out_of_order(1)
  expect check_tides(table_of_three + [table_of_three[2]], 10, 16) fails :tide_out_of_order(3)
}
