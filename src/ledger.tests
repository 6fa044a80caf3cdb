import ./employee { PartialReturn }
import ./samples { ann, certificate, date, march, monday_to_friday, span, standard }

table letter(level: Level) -> Str {
  :waiting     => "w"
  :full        => "F"
  :half        => "h"
  :exhausted   => "-"
  :uncertified => "?"
}

// A letter for each missed day, with a space between spells.
fn levels(employee: Employee, policy: Policy = standard) -> Text {
  assess(policy, employee).map(spell => spell.days.map(day => letter(day.level)).join("")).join(" ")
}

test "a spell waits, and then gets full pay, half pay and nothing" {
  expect levels(ann([march(1, 15)])) == "wwFFFFhhh--"
  expect levels(ann([])) == ""
}

test "waiting days are served once in a spell, even across a return to work" {
  expect levels(ann([march(1, 1), march(4, 5), march(11, 12)])) == "wwFFF"
}

test "a new spell waits again, and gets what the last one left" {
  spells = assess(standard, ann([march(1, 5), march(15, 23)]))
  expect spells[1].opening.used == Allowance { full_days: 3, half_days: 0 }
  expect spells[1].left == Balance { waiting_days: 0, full_days: 0, half_days: 0 }
  expect levels(ann([march(1, 5), march(15, 23)])) == "wwFFF wwFhhh-"
}

test "days worked in a partial return cost nothing, and keep the spell open" {
  phased = PartialReturn {
    from: date("2027-03-04"),
    to: date("2027-03-26"),
    works: monday_to_friday,
  }

  expect levels(Employee { ..ann([march(1, 3), march(29, 30)]), partial_returns: [phased] })
    == "wwFFF"
}

test "each used day comes back when it leaves the window" {
  // Full pay is used on March 3, 4, 5 and 8.
  first = march(1, 8)
  expect levels(ann([first, span("2028-03-03", "2028-03-09")])) == "wwFFFF wwhhh"
  expect levels(ann([first, span("2028-03-04", "2028-03-10")])) == "wwFFFF wwFhh"
  expect levels(ann([first, span("2028-03-09", "2028-03-16")])) == "wwFFFF wwFFFF"
}

test "a used day counts until the last day of a four-year window" {
  four_years = Policy { ..standard, rolling_months: 48 }
  used = ["2031-03-03", "2031-03-04", "2031-03-08", "2031-03-09"].map(
    start => assess(four_years, ann([march(1, 8), span(start, start)]))[1].opening.used.full_days
  )
  expect used == [4, 3, 1, 0]
}

test "a spell keeps its allowance past an anniversary, and while old days leave the window" {
  first = march(1, 11)
  expect levels(ann([first, span("2028-03-01", "2028-03-06"), span("2028-03-13", "2028-03-14")]))
    == "wwFFFFhhh ww----"
  expect levels(ann([first, span("2028-03-13", "2028-03-20")])) == "wwFFFFhhh wwFFFF"
}

test "the higher band starts on the anniversary" {
  expect levels(ann([span("2028-03-09", "2028-03-17")])) == "wwFFFFh"
  expect levels(ann([span("2028-03-10", "2028-03-20")])) == "wwFFFFF"
}

test "a month that lacks the day of hire is completed on the 1st of the next" {
  months = ["2027-02-28", "2027-03-01", "2027-03-30", "2027-03-31"].map(
    start => open(standard, date("2027-01-31"), [], date(start)).service_months
  )
  expect months == [0, 1, 1, 2]
}

test "sickness on days off begins a spell, but serves no waiting day" {
  expect levels(ann([march(6, 7)])) == ""
  expect assess(standard, ann([march(6, 7), march(10, 12)]))[0].span == march(6, 12)
  expect levels(ann([march(6, 7), march(10, 12)])) == "wwF"
}

test "having used more than a lower band earns leaves nothing, and no debt" {
  falling = Policy {
    ..standard,
    bands: [standard.bands[0], policy.Band { from_months: 12, full_days: 1, half_days: 3 }],
  }

  expect levels(ann([march(1, 8), march(22, 29)]), falling) == "wwFFFF wwhhh-"
}

const strict = Policy { ..standard, self_certified_days: 3 }

test "a late certificate restores the days that it covers, and moves no others" {
  away = ann([march(1, 12), march(22, 24)])
  expect levels(away, strict) == "wwF??????- ww-"
  late = Employee { ..away, certificates: [certificate(march(4, 10), "2027-03-13")] }
  expect levels(late, strict) == "wwF??Fhh?- ww-"
}

test "self-certification starts again after a return to work, but not after a weekend" {
  expect levels(ann([march(1, 4), march(8, 9)]), strict) == "wwF?FF"
  expect levels(ann([march(1, 5), march(8, 9)]), strict) == "wwF????"
}

test "a partial return doesn't start self-certification again" {
  phased = PartialReturn { from: date("2027-03-04"), to: date("2027-03-05"), works: [:thu] }
  expect levels(Employee { ..ann([march(1, 3)]), partial_returns: [phased] }, strict) == "wwF?"
}
