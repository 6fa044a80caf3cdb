// Checks that what's printed is what the library worked out, on generated records.
import sickpay { assess, outlook_on }
import ./testing/generators/paydays { Payday, Source, history }
import ./testing/generators/worlds { Offset, World, day_at }
import ./testing/runs { run_of }

// The lines that aren't blank, without their padding.
fn unpadded(text: Str) -> List<Text> {
  text.lines().filter(line => not line.is_blank()).map(line => line.words().list().join(" "))
}

fn dated(date: Date) -> Text {
  names = ["mon", "tue", "wed", "thu", "fri", "sat", "sun"]
  "{date} {names[date.weekday() - 1]}"
}

// What a clerk should read for each kind of day. The ledger gives no other kind.
fn wording(day: Day) -> Text {
  match (day.level, day.evidence) {
    (:waiting, _) => "waiting day"
    (:exhausted, _) => "unpaid no allowance left"
    (:full | :half, :self_certified) => "{day.level.name} pay self-certified"
    (:full | :half, :certified) => "{day.level.name} pay certified"
    (:full | :half, :restored) => "{day.level.name} pay restored by a late certificate"
    (:uncertified, :too_late) => "withheld certificate came too late (would be {day.due.name} pay)"
    (:uncertified, :missing) => "withheld no certificate (would be {day.due.name} pay)"
    else => panic("a day's level agrees with its evidence")
  }
}

fn allowance_lines(opening: Opening, left: Balance) -> List<Text> {
  service = if opening.service_months == 1 { "1 month" } else { "{opening.service_months} months" }
  start = opening.balance
  [
    "Waiting Full Half",
    "Earned by {service} of service {opening.earned.full_days} {opening.earned.half_days}",
    "Used earlier, since {opening.window_start} {opening.used.full_days} {opening.used.half_days}",
    "At the start of the spell {start.waiting_days} {start.full_days} {start.half_days}",
    "Left {left.waiting_days} {left.full_days} {left.half_days}",
  ]
}

test "every spell, day and number of the ledger is printed, and nothing else" (world: World) {
  spells = assess(world.policy(), world.employee())
  var expected = List<Text>()
  if spells.is_empty() { expected.push("No absences.") }
  for spell in spells {
    expected.push("Spell from {spell.span.from} to {spell.span.to}")
    if spell.days.is_empty() { expected.push("No working days were missed.") }
    expected += spell.days.map(day => "{dated(day.date)} {wording(day)}")
    expected += allowance_lines(spell.opening, spell.left)
  }

  expect unpadded(spells_text(spells)) == expected
}

test "all of an outlook is printed, and nothing else" (world: World, offset: Offset) {
  outlook = outlook_on(world.policy(), world.employee(), day_at(offset))
  spell = outlook.continues_spell_from.map(from => "continue the spell from {from}")
    else "begin a new spell"
  var expected: List<Text> = ["An absence starting on {day_at(offset)} would {spell}."]
  expected += allowance_lines(outlook.opening, outlook.left)
  expected.push("If it went on without a break:")
  for stage in outlook.stages {
    titles = ["Waiting days", "Full pay", "Half pay", "Unpaid"]
    expected.push("{titles[Int(stage.due)]} from {dated(stage.from)}")
  }

  needed = outlook.certificate_needed_from.map(from => "Certificate needed from {dated(from)}")
  expected.push(needed else "No certificate needed")
  expect unpadded(outlook_text(outlook)) == expected
}

test "an amount has two decimals, its sign, and no commas" {
  expect [0, 5, -5, -100, 123_456_789].map(amount)
    == ["0.00", "0.05", "-0.05", "-1.00", "1234567.89"]
}

fn money(pence: Int) -> Text {
  sign = if pence < 0 { "-" } else { "" }
  "{sign}{pence.abs() / 100}.{(pence.abs() % 100).zero_pad(2)}"
}

fn worded(level: Level?, is_on_trust: Bool) -> Str {
  names = [
    "waiting day",
    "full pay",
    "half pay",
    "unpaid",
    if is_on_trust { "on trust" } else { "withheld" },
  ]
  if level is some(missed) { names[Int(missed)] } else { "not missed" }
}

test "all of a pay run is printed, and nothing else" (source: Source, seed: u32) {
  for payday in history(source, seed, true) {
    Payday { policy, from, to, .. } = payday
    run = run_of(payday)
    var expected: List<Text> = ["Pay run from {from} to {to}"]
    expected += run.days.map(
      day => "{dated(day.date)} {worded(day.level, day.is_on_trust)} {money(day.pence)}"
    )
    if not run.adjustments.is_empty() { expected.push("Earlier days") }
    for day in run.adjustments {
      was = worded(day.was, day.was_on_trust)
      now = worded(day.now, day.is_on_trust)
      expected.push("{dated(day.date)} was {was}, now {now} {money(day.pence)}")
    }

    if not run.awaited.is_empty() { expected.push("Awaiting a certificate") }
    expected += run.awaited.map(day => "{dated(day.date)} by {day.deadline} {money(day.pence)}")
    full = run.days.filter(day => day.level == :full)
    half = run.days.filter(day => day.level == :half)
    trusted = run.days.filter(day => day.is_on_trust)
    expected += [
      "Full pay {full.size} {money(full.sum(day => day.pence))}",
      "Half pay {half.size} {money(half.sum(day => day.pence))}",
    ]

    if policy.pay_on_trust {
      expected.push("On trust {trusted.size} {money(trusted.sum(day => day.pence))}")
    }

    expected += [
      "Not paid {run.days.size - full.size - half.size - trusted.size} 0.00",
      "Adjustments {run.adjustments.size} {money(run.adjustments.sum(day => day.pence))}",
      "Total {money(run.total_pence)}",
    ]

    expect unpadded(pay_run_text(run)) == expected
  }
}
