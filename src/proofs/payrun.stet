// Why pay runs add up.
part of payrun

proof fn nothing_is_owed_before(statement: Statement, end: Int) {
  require every date: Date {
    if date.day_number() < end { statement.level_on(date) is none }
  }

  decreases end - first_date.day_number()
  claim statement.worth_before(end) == 0

  if end > first_date.day_number() { nothing_is_owed_before(statement, end - 1) }
}

proof fn levels_divide(days: [PricedDay]) {
  require every day in days { is_paid(day.level) or day.pence == 0 }
  decreases days.size

  spec rest = days.filter(day => day.level is not :full | :half)
  claim days.count(day => day.level == :full) + days.count(day => day.level == :half) + rest.size
    == days.size
  claim rest.sum(day => day.pence) == 0

  if days.size > 0 { levels_divide(days[..days.size - 1]) }
}
