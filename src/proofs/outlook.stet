// Why an absence gets what the outlook said.
part of outlook

proof fn more_days_by_later(week: Week, start: Date, end: Int, later: Int) {
  require end <= later
  decreases later - end
  claim working_days(week, start, end) <= working_days(week, start, later)

  if end < later { more_days_by_later(week, start, end, later - 1) }
}
