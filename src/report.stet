// Words the library's answers for a payroll clerk.
import sickpay {
  Balance, Day, Due, Evidence, Level, Opening, Outlook, PayRun, Spell, Subtotal, weekday_of,
}
import time { Date }
import unicode

table level_name(level: Level) -> Str {
  :waiting     => "waiting day"
  :full        => "full pay"
  :half        => "half pay"
  :exhausted   => "unpaid"
  :uncertified => "withheld"
}

table stage_name(due: Due) -> Str {
  :waiting   => "Waiting days"
  :full      => "Full pay"
  :half      => "Half pay"
  :exhausted => "Unpaid"
}

table evidence_name(evidence: Evidence) -> Str {
  :self_certified => "self-certified"
  :certified      => "certified"
  :restored       => "restored by a late certificate"
  :too_late       => "certificate came too late"
  :missing        => "no certificate"
}

fn remark(day: Day) -> Text {
  match day.level {
    :waiting => ""
    :full | :half => evidence_name(day.evidence)
    :exhausted => "no allowance left"
    :uncertified => "{evidence_name(day.evidence)} (would be {day.due.name} pay)"
  }
}

fn with_weekday(date: Date) -> Text { "{date} {weekday_of(date).name}" }

fn balance_row(title: Str, balance: Balance) -> List<Text> {
  [title, "{balance.waiting_days}", "{balance.full_days}", "{balance.half_days}"]
}

fn allowance_table(opening: Opening, left: Balance) -> Text {
  service = opening.service_months.with_noun("month", "months")
  rows: List<List<Text>> = [
    ["", "Waiting", "Full", "Half"],
    [
      "Earned by {service} of service",
      "",
      "{opening.earned.full_days}",
      "{opening.earned.half_days}",
    ],
    [
      "Used earlier, since {opening.window_start}",
      "",
      "{opening.used.full_days}",
      "{opening.used.half_days}",
    ],
    balance_row("At the start of the spell", opening.balance),
    balance_row("Left", left),
  ]

  unicode.format_table(rows, [:left, :right, :right, :right])
}

fn spell_text(spell: Spell) -> Text {
  rows: List<List<Text>> =
    spell.days.map(day => [with_weekday(day.date), level_name(day.level), remark(day)])
  days = if rows.is_empty() {
    "No working days were missed.\n"
  } else {
    unicode.format_table(rows, [])
  }

  "Spell from {spell.span.from} to {spell.span.to}\n\n{days}\n{allowance_table(spell.opening, spell.left)}"
}

pub fn spells_text(spells: [Spell]) -> Text {
  if spells.is_empty() { return "No absences.\n" }
  spells.map(spell_text).join("\n")
}

const certificate_title = "Certificate needed"

// The dates are in the same column whether or not a certificate is needed.
fn line_from(title: Str, date: Date) -> Text {
  "{title.pad_end(certificate_title.size)}  from {with_weekday(date)}\n"
}

pub fn outlook_text(outlook: Outlook) -> Text {
  spell = if outlook.continues_spell_from is some(from) {
    "continue the spell from {from}"
  } else {
    "begin a new spell"
  }

  stages = outlook.stages.map(stage => line_from(stage_name(stage.due), stage.from))
  certificate = outlook.certificate_needed_from.map(from => line_from(certificate_title, from))
    else "No certificate needed\n"

  "An absence starting on {outlook.date} would {spell}.\n\n"
    + allowance_table(outlook.opening, outlook.left)
    + "\nIf it went on without a break:\n"
    + stages.join("")
    + certificate
}

type Pounds = Decimal(2)

fn amount(pence: Int) -> Text { Pounds.units(pence).text() }

fn name_of(level: Level?, is_on_trust: Bool) -> Str {
  if is_on_trust { return "on trust" }
  if level is some(missed) { level_name(missed) } else { "not missed" }
}

// An empty list is left out, with its heading.
fn priced_list(heading: Str, rows: [List<Text>]) -> Text {
  if rows.is_empty() { return "" }
  "{heading}{unicode.format_table(rows, [:left, :left, :right])}\n"
}

fn subtotal_row(title: Str, subtotal: Subtotal) -> List<Text> {
  [title, "{subtotal.days}", amount(subtotal.pence)]
}

pub fn pay_run_text(run: PayRun) -> Text {
  days: List<List<Text>> = run.days.map(day => [
    with_weekday(day.date),
    name_of(day.level, day.is_on_trust),
    amount(day.pence),
  ])
  adjustments: List<List<Text>> = run.adjustments.map(day => [
    with_weekday(day.date),
    "was {name_of(day.was, day.was_on_trust)}, now {name_of(day.now, day.is_on_trust)}",
    amount(day.pence),
  ])

  awaited: List<List<Text>> =
    run.awaited.map(day => [with_weekday(day.date), "by {day.deadline}", amount(day.pence)])
  var totals: List<List<Text>> = [
    subtotal_row("Full pay", run.full_pay),
    subtotal_row("Half pay", run.half_pay),
  ]

  if run.on_trust is some(on_trust) { totals.push(subtotal_row("On trust", on_trust)) }
  totals += [
    subtotal_row("Not paid", run.not_paid),
    subtotal_row("Adjustments", run.adjusted),
    ["Total", "", amount(run.total_pence)],
  ]

  "Pay run from {run.from} to {run.to}\n\n"
    + priced_list("", days)
    + priced_list("Earlier days\n", adjustments)
    + priced_list("Awaiting a certificate\n", awaited)
    + unicode.format_table(totals, [:left, :right, :right])
}
