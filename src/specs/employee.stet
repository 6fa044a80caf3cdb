// How two records can be alike, for the claims and laws that compare them.
part of employee

// Says that two records tell the same story, however they're written, up to the day whose number is
// `cut`. They may differ from that day on, and in their certificates.
pub spec fn Employee.agrees_before(self, other: Employee, cut: Int) -> Bool {
  @hired == other.hired and @works == other.works and every date: Date {
    if date.day_number() < cut {
      @is_sick_on(date) == other.is_sick_on(date) and @has_missed(date) == other.has_missed(date)
    }
  }
}

// Says that two records have the same certificates, in any order.
pub spec fn Employee.has_certificates_of(self, other: Employee) -> Bool {
  every sent: Certificate { @certificates.has(sent) == other.certificates.has(sent) }
}

// Says that two records differ only in sickness, rates and certificate arrivals from the day whose
// number is `cut` on.
pub spec fn Employee.knew_the_same(self, other: Employee, cut: Int) -> Bool {
  @agrees_before(other, cut)
    and (every rate: DailyRate {
      if rate.from.day_number() < cut { @daily_rates.has(rate) == other.daily_rates.has(rate) }
    })
    and every sent: Certificate {
      if sent.received.day_number() < cut {
        @certificates.has(sent) == other.certificates.has(sent)
      }
    }
}

// Says that `later` is the same record up to `date`, and has the employee sick on that day.
pub spec fn Employee.falls_sick(self, later: Employee, date: Date) -> Bool {
  @agrees_before(later, date.day_number()) and later.is_sick_on(date)
}

// Says that this record is the same as `whole` up to `date`, and has no sickness from then on.
pub spec fn Employee.is_cut_from(self, whole: Employee, date: Date) -> Bool {
  @agrees_before(whole, date.day_number()) and every later: Date {
    if later >= date { not @is_sick_on(later) }
  }
}
