import random
import ./calendar { Span }
import ./employee { PartialReturn, first_possible_relapse }
import ./evidence { Certificate }
import ./testing/generators/careers { Career }
import ./testing/generators/worlds { Offset, World, day_at }
import ./testing/values { certificate, date, days_after, dee, march, no_self_certifying, standard }

fn stage(from: Str, due: Due) -> Stage { Stage { from: date(from), due } }

test "the last day that links continues the spell, and the next begins a new one" {
  away = dee([march(1, 3)])
  linked = outlook_on(standard, away, date("2027-03-11"))
  expect linked.continues_spell_from == date("2027-03-01")
  expect linked.left == Balance { waiting_days: 0, full_days: 3, half_days: 3 }
  expect linked.stages
    == [stage("2027-03-11", :full), stage("2027-03-16", :half), stage("2027-03-19", :exhausted)]

  fresh = outlook_on(standard, away, date("2027-03-12"))
  expect fresh.continues_spell_from is none
  expect fresh.left == Balance { waiting_days: 2, full_days: 3, half_days: 3 }
  expect fresh.stages[..2] == [stage("2027-03-12", :waiting), stage("2027-03-16", :full)]
}

test "sickness on or after the date isn't counted" {
  midway = outlook_on(standard, dee([march(1, 12), march(29, 31)]), date("2027-03-05"))
  expect midway == outlook_on(standard, dee([march(1, 4)]), date("2027-03-05"))
  expect midway.left == Balance { waiting_days: 0, full_days: 2, half_days: 3 }
}

test "self-certification runs from the start of an absence that hasn't been broken" {
  week = Policy { ..standard, self_certified_days: 7 }
  away = dee([march(3, 5)])
  expect outlook_on(week, away, date("2027-03-08")).certificate_needed_from == date("2027-03-10")
  expect outlook_on(week, away, date("2027-03-09")).certificate_needed_from == date("2027-03-16")
}

test "once self-certification has run out, a certificate is needed while there's pay left" {
  week = Policy { ..standard, self_certified_days: 7 }
  monday = date("2027-03-22")
  expect outlook_on(week, dee([march(10, 19)]), monday).certificate_needed_from == monday
  expect outlook_on(week, dee([march(3, 19)]), monday).certificate_needed_from is none
}

// An absence from March 1 waits for two days, and is due pay from the 3rd to the 11th.
fn needed_from(certificates: List<Certificate>) -> Date? {
  on_file = Employee { ..dee([]), certificates }
  outlook_on(no_self_certifying, on_file, date("2027-03-01")).certificate_needed_from
}

test "the certificate date passes over waiting days, days off and certificates on file" {
  expect needed_from([]) == date("2027-03-03")
  expect needed_from([certificate(march(3, 5), "2027-03-01")]) == date("2027-03-08")
  expect needed_from([certificate(march(3, 10), "2027-03-01")]) == date("2027-03-11")
  expect needed_from([certificate(march(3, 11), "2027-03-01")]) is none
  expect needed_from([certificate(march(1, 31), "2027-03-01")]) is none
}

test "the certificate date finds a gap between certificates, and one that came too late" {
  either_side = [certificate(march(10, 31), "2027-03-01"), certificate(march(1, 8), "2027-03-01")]
  expect needed_from(either_side) == date("2027-03-09")
  expect needed_from([certificate(march(1, 31), "2027-03-08")]) is none
  expect needed_from([certificate(march(1, 31), "2027-03-09")]) == date("2027-03-03")
}

test "a relapse gets its outlook only if the partial return is ended before it" {
  phased = PartialReturn {
    from: date("2027-03-03"),
    to: date("2027-03-12"),
    works: [:mon, :tue, :wed],
  }

  planned = Employee { ..dee([march(1, 2)]), partial_returns: [phased] }
  expect outlook_on(standard, planned, date("2027-03-08")).stages[..2]
    == [stage("2027-03-08", :full), stage("2027-03-10", :half)]

  // The partial return still says that Monday to Wednesday were worked.
  absences: List<Span> = [march(1, 2), march(8, 12)]
  expect first_possible_relapse(planned.works, absences, [phased]) == date("2027-03-08")

  ended = Employee {
    ..planned,
    absences,
    partial_returns: [PartialReturn { ..phased, to: date("2027-03-07") }],
  }

  days = ledger.assess(standard, ended)[0].days.filter(day => day.date >= date("2027-03-08"))
  expect days.map(day => day.level) == [:full, :full, :half, :half, :half]
}

test "there's no outlook before the date of hire" {
  expect outlook_on(standard, dee([]), date("2026-03-09")) fails NotYetHired { .. }
  expect outlook_on(standard, dee([]), date("2026-03-10")).left.full_days == 0
}

test "the ends of the calendar" {
  last = outlook_on(standard, dee([]), date("9999-12-29"))
  expect last.stages == [stage("9999-12-29", :waiting), stage("9999-12-31", :full)]
  expect last.certificate_needed_from is none
  two_days = Policy { ..standard, self_certified_days: 2 }
  expect outlook_on(two_days, dee([]), last.date).certificate_needed_from == date("9999-12-31")

  first = date("0000-01-01")
  oldest = Employee { ..dee([]), hired: first, absences: [Span { from: first, to: first }] }
  expect outlook_on(standard, oldest, first).continues_spell_from is none
}

// The absence has to last for enough `weeks` to use up the allowance at one working day a week.
fn keeps_its_promise(policy: Policy, employee: Employee, start: Date, weeks: Int) {
  promised = outlook_on(policy, employee, start)
  absence = Span { from: start, to: days_after(start, 7 * weeks) }
  past = employee.before(start)
  spells = ledger.assess(policy, Employee { ..past, absences: past.absences + [absence] })
  spell = spells[spells.size - 1]
  expect spell.span.from == (promised.continues_spell_from else start)
  expect spell.opening == promised.opening

  days = spell.days.filter(day => day.date >= start)
  expect days.count(day => day.due == :waiting) == promised.left.waiting_days
  expect days.count(day => day.due == :full) == promised.left.full_days
  expect days.count(day => day.due == :half) == promised.left.half_days

  var changes = days.map(day => Stage { from: day.date, due: day.due })
  changes.dedup_by(change => change.due)
  expect changes == promised.stages

  expect promised.certificate_needed_from
    == days.first_where(day => day.level == :uncertified)?.date
}

test "an absence gets what the outlook said that it would" (world: World, offset: Offset) {
  keeps_its_promise(world.policy(), world.employee(), day_at(offset), weeks: 28)
}

test "an absence in a career gets what the outlook said" (seed: u32, choice: u32) {
  career = Career(seed)
  var rng = random.new(choice)
  keeps_its_promise(career.policy, career.employee, career.draw_date(edit rng), weeks: 401)
}

fn leaves_the_past_alone(policy: Policy, employee: Employee, date_asked: Date) {
  now = ledger.assess(policy, employee).flat_map(spell => spell.days)
  then = ledger.assess(policy, employee.before(date_asked))
  expect then.flat_map(spell => spell.days) == now.filter(day => day.date < date_asked)
}

test "what happens later never changes an earlier day" (world: World, offset: Offset) {
  leaves_the_past_alone(world.policy(), world.employee(), day_at(offset))
}

test "what happens later in a career never changes an earlier day" (seed: u32, choice: u32) {
  career = Career(seed)
  var rng = random.new(choice)
  leaves_the_past_alone(career.policy, career.employee, career.draw_date(edit rng))
}
