// Worked examples come first. Then generated records are checked against a clerk who goes through
// the calendar a day at a time, and against the harms that the rules are there to prevent.
import random
import ./employee { PartialReturn }
import ./testing/generators/careers { Career, draw_certificate }
import ./testing/generators/worlds { Note, World }
import ./testing/models/ledger_clerk { clerk, months_before }
import ./testing/models/relapse_clerk { clarified }
import ./testing/values {
  certificate, date, dee, march, monday_to_friday, span, standard, three_days_self_certified,
}

table letter(level: Level) -> Str {
  :waiting     => "w"
  :full        => "F"
  :half        => "h"
  :exhausted   => "-"
  :uncertified => "?"
}

// A letter for each missed day, with a space between spells.
fn levels(employee: Employee, policy: Policy = standard) -> Text {
  assess(policy, employee).map(spell => spell.days.map(day => letter(day.level)).join("")).join(" ")
}

test "a spell waits, and then gets full pay, half pay and nothing" {
  expect levels(dee([march(1, 15)])) == "wwFFFFhhh--"
  expect levels(dee([])) == ""
}

test "waiting days are served once in a spell, even across a return to work" {
  expect levels(dee([march(1, 1), march(4, 5), march(11, 12)])) == "wwFFF"
}

test "a new spell waits again, and gets what the last one left" {
  spells = assess(standard, dee([march(1, 5), march(15, 23)]))
  expect spells[1].opening.used == Allowance { full_days: 3, half_days: 0 }
  expect spells[1].left == Balance { waiting_days: 0, full_days: 0, half_days: 0 }
  expect levels(dee([march(1, 5), march(15, 23)])) == "wwFFF wwFhhh-"
}

test "days worked in a partial return cost nothing, and keep the spell open" {
  phased = PartialReturn {
    from: date("2027-03-04"),
    to: date("2027-03-26"),
    works: monday_to_friday,
  }

  expect levels(Employee { ..dee([march(1, 3), march(29, 30)]), partial_returns: [phased] })
    == "wwFFF"
}

test "each used day comes back when it leaves the window" {
  // Full pay is used on March 3, 4, 5 and 8.
  first = march(1, 8)
  expect levels(dee([first, span("2028-03-03", "2028-03-09")])) == "wwFFFF wwhhh"
  expect levels(dee([first, span("2028-03-04", "2028-03-10")])) == "wwFFFF wwFhh"
  expect levels(dee([first, span("2028-03-09", "2028-03-16")])) == "wwFFFF wwFFFF"
}

test "a used day counts until the last day of a four-year window" {
  four_years = Policy { ..standard, rolling_months: 48 }
  used = ["2031-03-03", "2031-03-04", "2031-03-08", "2031-03-09"].map(
    start => assess(four_years, dee([march(1, 8), span(start, start)]))[1].opening.used.full_days
  )
  expect used == [4, 3, 1, 0]
}

test "a spell keeps its allowance past an anniversary, and while old days leave the window" {
  first = march(1, 11)
  expect levels(dee([first, span("2028-03-01", "2028-03-06"), span("2028-03-13", "2028-03-14")]))
    == "wwFFFFhhh ww----"
  expect levels(dee([first, span("2028-03-13", "2028-03-20")])) == "wwFFFFhhh wwFFFF"
}

test "the higher band starts on the anniversary" {
  expect levels(dee([span("2028-03-09", "2028-03-17")])) == "wwFFFFh"
  expect levels(dee([span("2028-03-10", "2028-03-20")])) == "wwFFFFF"
}

test "a month that lacks the day of hire is completed on the 1st of the next" {
  months = ["2027-02-28", "2027-03-01", "2027-03-30", "2027-03-31"].map(
    start => opening_on(standard, date("2027-01-31"), [], date(start)).service_months
  )
  expect months == [0, 1, 1, 2]
}

test "sickness on days off begins a spell, but serves no waiting day" {
  expect levels(dee([march(6, 7)])) == ""
  expect assess(standard, dee([march(6, 7), march(10, 12)]))[0].span == march(6, 12)
  expect levels(dee([march(6, 7), march(10, 12)])) == "wwF"
}

test "having used more than a lower band earns leaves nothing, and no debt" {
  falling = Policy {
    ..standard,
    bands: [standard.bands[0], policy.Band { from_months: 12, full_days: 1, half_days: 3 }],
  }

  expect levels(dee([march(1, 8), march(22, 29)]), falling) == "wwFFFF wwhhh-"
}

test "a late certificate restores the days that it covers, and moves no others" {
  away = dee([march(1, 12), march(22, 24)])
  expect levels(away, three_days_self_certified) == "wwF??????- ww-"
  late = Employee { ..away, certificates: [certificate(march(4, 10), "2027-03-13")] }
  expect levels(late, three_days_self_certified) == "wwF??Fhh?- ww-"
}

test "self-certification starts again after a return to work, but not after a weekend" {
  expect levels(dee([march(1, 4), march(8, 9)]), three_days_self_certified) == "wwF?FF"
  expect levels(dee([march(1, 5), march(8, 9)]), three_days_self_certified) == "wwF????"
}

test "a partial return doesn't start self-certification again" {
  phased = PartialReturn { from: date("2027-03-04"), to: date("2027-03-05"), works: [:thu] }
  expect levels(
    Employee { ..dee([march(1, 3)]), partial_returns: [phased] },
    three_days_self_certified,
  ) == "wwF?"
}

fn all_days(policy: Policy, employee: Employee) -> List<Day> {
  assess(policy, employee).flat_map(spell => spell.days)
}

fn agrees_with_clerk(policy: Policy, employee: Employee) {
  spells = assess(policy, employee)
  expect spells.flat_map(spell => spell.days.map(day => (day.date, spell.span.from, day.level)))
    == clerk(policy, employee).map(entry => (entry.date, entry.spell_began, entry.level))
}

test "the ledger agrees with a clerk" (world: World) {
  agrees_with_clerk(world.policy(), world.employee())
}

test "the ledger agrees with a clerk over a career" (seed: u32) {
  career = Career(seed)
  agrees_with_clerk(career.policy, career.employee)
}

fn restores_only_what_it_covers(policy: Policy, employee: Employee, added: Certificate) {
  before = all_days(policy, employee)
  after = all_days(policy, Employee { ..employee, certificates: employee.certificates + [added] })
  expect after.map(day => (day.date, day.due)) == before.map(day => (day.date, day.due))
  for at, day in before {
    is_restored = day.level == :uncertified
      and added.from <= day.date <= added.to
      and time.days_between(day.date, added.received) <= policy.certificate_limit_days
    expect after[at].level.name == if is_restored { day.due.name } else { day.level.name }
  }
}

test "another certificate changes only the days that it covers in time" (world: World, note: Note) {
  restores_only_what_it_covers(world.policy(), world.employee(), note.certificate())
}

test "another certificate changes no other day of a career" (seed: u32, choice: u32) {
  career = Career(seed)
  var rng = random.new(choice)
  sick = career.draw_sickness(edit rng)
  restores_only_what_it_covers(career.policy, career.employee, draw_certificate(edit rng, sick))
}

fn never_overpays(policy: Policy, employee: Employee) {
  days = all_days(policy, employee)
  for spell in assess(policy, employee) {
    for day in spell.days.filter(day => day.level is :full | :half) {
      since = months_before(day.date, policy.rolling_months)
      paid = days.count(other => other.level == day.level and since <= other.date <= day.date)
      earned = spell.opening.earned
      expect paid <= if day.level == :full { earned.full_days } else { earned.half_days }
    }
  }
}

test "no rolling window holds more paid days than the allowance" (world: World) {
  never_overpays(world.policy(), world.employee())
}

test "no rolling window of a career holds more paid days than the allowance" (seed: u32) {
  career = Career(seed)
  never_overpays(career.policy, career.employee)
}

fn pays_the_same_day_by_day(policy: Policy, whole: Employee) {
  dates = whole.absences.flat_map(absence => absence.from.through(absence.to))
  days = dates.reversed().map(date => Span { from: date, to: date })
  daily = Employee { ..whole, absences: clarified(whole.works, days, whole.partial_returns) }
  expect assess(policy, daily) == assess(policy, whole)
}

test "pay doesn't depend on how absences are written down" (world: World) {
  pays_the_same_day_by_day(world.policy(), world.employee())
}

test "a career's pay doesn't depend on how absences are written down" (seed: u32) {
  career = Career(seed)
  pays_the_same_day_by_day(career.policy, career.employee)
}
