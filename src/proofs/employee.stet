// Why the groups with no linking gap are the absences that no return to work breaks, and why a
// record that's cut short is still accepted.
part of employee

proof fn no_return_inside(employee: Employee, groups: [Span], group: Span) {
  require employee.is_grouped(groups, 0), groups.has(group)
  claim not employee.came_back_between(group.from, group.to)
}

proof fn return_before(employee: Employee, groups: [Span], at: Int) {
  require employee.is_grouped(groups, 0), 1 <= at < groups.size
  claim employee.came_back_between(groups[at - 1].to, groups[at].from)

  prove not linking.is_near(groups[at - 1].to, groups[at].from, 0, employee.works)
}

pub proof fn Employee.breaks_at_returns(self, groups: [Span], first: Date, second: Date) {
  require @is_grouped(groups, 0)
  require first <= second, @is_sick_on(first), @is_sick_on(second)
  claim groups.any(group => group.has(first) and group.has(second))
    == not @came_back_between(first, second)

  if groups.find_where(group => group.has(first)) is some(i)
      and groups.find_where(group => group.has(second)) is some(j) {
    if i == j { no_return_inside(self, groups, groups[i]) } else { return_before(self, groups, j) }
  }
}

proof fn bridge_links(employee: Employee, sickness: [Span], date: Date, gap_days: Int) {
  require every span in sickness {
    every day: Date {
      if span.has(day) { employee.is_sick_on(day) }
    }
  }

  require linking.is_bridged(sickness, date, gap_days, employee.works), gap_days >= 0
  claim employee.is_linked_up_to(date, gap_days)

  if sickness.first_where(span => span.from < date <= span.to) is some(span) {
    eve = Date.from_day_number(date.day_number() - 1)
    prove span.has(eve) and span.has(date)
    prove employee.is_sick_on(eve) and employee.is_sick_on(date) and eve < date
    prove linking.is_near(eve, date, gap_days, employee.works)
  } else {
    prove every span in sickness { span.has(span.from) and span.has(span.to) }
    prove every span in sickness {
      employee.is_sick_on(span.from) and employee.is_sick_on(span.to)
    }
  }
}

// Says that the employee was sick on the date, and that no earlier sickness is near it.
pub spec fn Employee.begins_group(self, date: Date, gap_days: Int) -> Bool {
  @is_sick_on(date) and every earlier: Date {
    if earlier < date and @is_sick_on(earlier) {
      not linking.is_near(earlier, date, gap_days, @works)
    }
  }
}

pub proof fn Employee.groups_begin(self, groups: [Span], gap_days: Int, date: Date) {
  require @is_grouped(groups, gap_days)
  claim groups.any(group => group.from == date) == @begins_group(date, gap_days)

  if groups.find_where(group => group.has(date)) is some(at) {
    if groups[at].from == date {
      prove every earlier: Date {
        if earlier < date and @is_sick_on(earlier) {
          not linking.is_near(earlier, date, gap_days, @works)
        }
      } by {
        if groups.find_where(group => group.has(earlier)) is some(i) {
          prove not linking.is_near(groups[i].to, date, gap_days, @works)
        }
      }
    } else {
      prove @is_linked_up_to(date, gap_days)
    }
  }
}

pub proof fn Employee.certifies_alike(self, other: Employee, cut: Int, date: Date, days: Int) {
  require @agrees_before(other, cut), date.day_number() < cut, days >= 0
  claim @is_self_certified(date, days) == other.is_self_certified(date, days)
}

proof fn Employee.shortening_makes_no_relapse(
  self,
  absences: [Span],
  partial_returns: [PartialReturn],
) {
  require every short in absences {
    any whole in @absences { short.from == whole.from and short.to <= whole.to }
  }

  require every short in partial_returns {
    any whole in @partial_returns {
      short.from == whole.from and short.to <= whole.to and short.works == whole.works
    }
  }

  claim every short in absences { not is_possible_relapse(short, @works, partial_returns) }
}
