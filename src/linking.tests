import ./testing/values { march, monday_to_friday, span }

test "absences link across exactly the gap, and not a day more" {
  expect join([march(1, 2), march(10, 11)], 7, monday_to_friday) == [march(1, 11)]
  expect join([march(1, 2), march(11, 11)], 7, monday_to_friday) == [march(1, 2), march(11, 11)]
}

test "a chain links, however far apart its ends are" {
  expect join([march(1, 1), march(4, 4), march(8, 8)], 3, monday_to_friday) == [march(1, 8)]
}

test "order, repeats and overlaps make no difference" {
  absences = [march(24, 25), march(2, 3), march(1, 10), march(2, 3), march(12, 12)]
  expect join(absences, 1, monday_to_friday) == [march(1, 12), march(24, 25)]
}

test "a weekend isn't a return to work, unless it's worked" {
  expect join([march(1, 5), march(8, 9)], 0, monday_to_friday) == [march(1, 9)]
  expect join([march(1, 5), march(8, 9)], 0, [:mon, :sun]) == [march(1, 5), march(8, 9)]
}

test "no absences, and the ends of the calendar" {
  expect join([], 7, monday_to_friday).is_empty()
  ends = [span("0000-01-01", "0000-01-01"), span("9999-12-31", "9999-12-31")]
  expect join(ends, 56, monday_to_friday) == ends
  expect join(ends, Int.max_value(), monday_to_friday) == [span("0000-01-01", "9999-12-31")]
}
