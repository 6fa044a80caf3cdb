// Why the ledger lists every missed day.
part of ledger

// Every missed day is in some span, and so that span's spell lists it.
proof fn all_listed(employee: Employee, spans: [Span], spells: [Spell]) {
  require every date: Date {
    if employee.has_missed(date) {
      any span in spans { span.has(date) }
    }
  }

  require spells.size == spans.size, every at, span in spans { spells[at].span == span }
  require every spell in spells { lists_missed_days(employee, spell) }
  claim every date: Date {
    employee.has_missed(date) == any spell in spells {
      any day in spell.days { day.date == date }
    }
  }
}
