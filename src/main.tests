// These tests run the real main on a simulated machine.
import sickpay { Band }
import server/scenarios { CommandResult, run_command, start_command, write_file }
import ./model { clerk }
import ./paydays { Payday, Source, history }
import ./relapses { must_be_refused, taken_out }
import ./samples { back_on, certificate, date, days_after, march, monday_to_friday, rate, span }
import ./worlds { Several, World }

const policy_json: [u8] = embed "../samples/policy.json"
const trusting_json: [u8] = embed "../samples/policy-on-trust.json"
const ann_json: [u8] = embed "../samples/ann-with-rates.json"
const unpriced_ann_json: [u8] = embed "../samples/ann.json"

fn decoded<T: Json + Owned>(sample: [u8]) -> T {
  json.decode_strict<T>(sample) catch _ { panic("a sample is valid") }
}

const sample_policy = decoded<Policy>(policy_json)
const trusting = decoded<Policy>(trusting_json)

// She's the sample employee, with her rates.
const ann = decoded<Employee>(ann_json)

// He's paid 100.00 a day, and has a certificate for March and April.
const bob = Employee {
  hired: date("2020-01-06"),
  works: monday_to_friday,
  certificates: [certificate(span("2027-03-01", "2027-04-30"), "2027-03-01")],
  daily_rates: [rate("2020-01-06", 10000)],
}

// She's off for a week, and then comes back for three days a week.
const cat = Employee {
  hired: date("2020-01-06"),
  works: monday_to_friday,
  absences: [march(1, 5)],
  partial_returns: [back_on([:mon, :tue, :wed], march(8, 26))],
  certificates: [certificate(march(8, 26), "2027-03-08")],
}

// He only works on Mondays.
const mo = Employee { hired: date("2020-01-01"), works: [:mon] }

// Runs the scene on a machine that has the four files in samples/, under shorter names.
fn with_tool(scene: fn()) {
  scenarios.run(main, autostart: false, () => {
    write_file("policy", policy_json)
    write_file("trusting", trusting_json)
    write_file("ann", ann_json)
    write_file("unpriced_ann", unpriced_ann_json)
    scene()
  })
}

// Saves a policy or a record.
fn save<T: Json>(file: Str, value: T) { write_file(file, json.encode(value)) }

// Saves it with one field set to some JSON, which may be something that its type can't hold.
fn save_with<T: Json>(file: Str, value: T, field: Str, field_json: Str) {
  var fields = json.Tree.read_json(json.encode(value)) else panic("it was just encoded")
  _ = fields.put(field, json.Tree.read_json(field_json) else panic("a test's JSON is valid"))
  write_file(file, fields.json())
}

fn printed(lines: Str) -> CommandResult { CommandResult { stdout: "{lines}\n" } }

fn refused(message: Str) -> CommandResult {
  CommandResult { exit_code: 2, stderr: "sickpay: {message}\n" }
}

// The last line that was printed, without its padding.
fn last_line(result: CommandResult) -> Text? {
  result.stdout.lines().last().map(line => line.words().list().join(" "))
}

test "days labels each missed day" with scenarios {
  expected = """
    Spell from 2027-03-01 to 2027-03-19

    2027-03-01 mon  waiting day
    2027-03-02 tue  waiting day
    2027-03-08 mon  waiting day
    2027-03-09 tue  full pay     self-certified
    2027-03-10 wed  full pay     self-certified
    2027-03-11 thu  full pay     self-certified
    2027-03-12 fri  full pay     self-certified
    2027-03-15 mon  withheld     certificate came too late (would be full pay)
    2027-03-16 tue  half pay     restored by a late certificate
    2027-03-17 wed  half pay     restored by a late certificate
    2027-03-19 fri  withheld     no certificate (would be half pay)

                                    Waiting  Full  Half
    Earned by 18 months of service              5     5
    Used earlier, since 2026-03-01              0     0
    At the start of the spell             3     5     5
    Left                                  0     0     2
    """
  with_tool(() => {
    expect run_command("days policy unpriced_ann") == printed(expected)
  })
}

test "days prints every spell, with each number in its own place" with scenarios {
  expected = """
    Spell from 2027-03-01 to 2027-03-22

    2027-03-01 mon  waiting day
    2027-03-08 mon  full pay     certified
    2027-03-15 mon  full pay     certified
    2027-03-22 mon  full pay     certified

                                    Waiting  Full  Half
    Earned by 86 months of service              7     9
    Used earlier, since 2023-03-01              0     0
    At the start of the spell             1     7     9
    Left                                  0     4     9

    Spell from 2030-03-04 to 2030-03-11

    2030-03-04 mon  waiting day
    2030-03-11 mon  withheld     no certificate (would be full pay)

                                     Waiting  Full  Half
    Earned by 122 months of service              7     9
    Used earlier, since 2026-03-04               3     0
    At the start of the spell              1     4     9
    Left                                   0     3     9
    """
  with_tool(() => {
    save("policy", Policy {
      ..sample_policy,
      waiting_days: 1,
      link_gap_days: 56,
      rolling_months: 48,
      bands: [Band { from_months: 0, full_days: 7, half_days: 9 }],
    })

    save("mo", Employee {
      ..mo,
      absences: [span("2030-03-04", "2030-03-11"), march(1, 22)],
      certificates: [certificate(march(8, 22), "2027-03-08")],
    })

    expect run_command("days policy mo") == printed(expected)
  })
}

test "days says when there's nothing to list, or nothing left" with scenarios {
  with_tool(() => {
    save("mo", mo)
    expect run_command("days policy mo") == printed("No absences.")
    save("mo", Employee { ..mo, absences: [march(6, 7)] })
    expect run_command("days policy mo").stdout.contains("\nNo working days were missed.\n")
    save("mo", Employee { ..mo, absences: [span("2027-03-01", "2027-12-27")] })
    expect run_command("days policy mo").stdout
      .contains("2027-12-27 mon  unpaid       no allowance left\n")
  })
}

test "outlook shows what's left, and what another absence would get" with scenarios {
  expected = """
    An absence starting on 2027-03-29 would continue the spell from 2027-03-01.

                                    Waiting  Full  Half
    Earned by 18 months of service              5     5
    Used earlier, since 2026-03-01              0     0
    At the start of the spell             3     5     5
    Left                                  0     0     2

    If it went on without a break:
    Half pay            from 2027-03-29 mon
    Unpaid              from 2027-03-31 wed
    No certificate needed
    """
  with_tool(() => {
    expect run_command("outlook policy unpriced_ann 2027-03-29") == printed(expected)
  })
}

test "outlook shows the allowance recovering" with scenarios {
  expected = """
    An absence starting on 2028-03-13 would begin a new spell.

                                    Waiting  Full  Half
    Earned by 30 months of service             20    20
    Used earlier, since 2027-03-13              1     3
    At the start of the spell             3    19    17
    Left                                  3    19    17

    If it went on without a break:
    Waiting days        from 2028-03-13 mon
    Full pay            from 2028-03-16 thu
    Half pay            from 2028-04-12 wed
    Unpaid              from 2028-05-05 fri
    Certificate needed  from 2028-03-20 mon
    """
  with_tool(() => {
    expect run_command("outlook policy unpriced_ann 2028-03-13") == printed(expected)
  })
}

test "outlook doesn't ask for a certificate that's on file" with scenarios {
  expected = """
    Full pay            from 2027-03-15 mon
    Half pay            from 2027-04-06 tue
    Unpaid              from 2027-05-04 tue
    Certificate needed  from 2027-03-29 mon
    """
  with_tool(() => {
    save("cat", cat)
    expect run_command("outlook policy cat 2027-03-15").stdout.ends_with("break:\n{expected}\n")
  })
}

test "outlook doesn't ask for a certificate for a day off or a waiting day" with scenarios {
  expected = """
    Waiting days        from 2027-03-08 mon
    Full pay            from 2027-03-11 thu
    Half pay            from 2027-04-08 thu
    Unpaid              from 2027-05-06 thu
    Certificate needed  from 2027-03-11 thu
    """
  with_tool(() => {
    save("policy", Policy { ..sample_policy, self_certified_days: 0 })
    save("bob", Employee { ..bob, certificates: [] })
    expect run_command("outlook policy bob 2027-03-06").stdout.ends_with("break:\n{expected}\n")
  })
}

test "outlook counts a later certificate, for just the days that it came in time for"
    with scenarios {
  with_tool(() => {
    expect last_line(run_command("outlook policy unpriced_ann 2027-03-15"))
      == "Certificate needed from 2027-03-15 mon"
    expect last_line(run_command("outlook policy unpriced_ann 2027-03-16"))
      == "Certificate needed from 2027-03-18 thu"
  })
}

test "outlook refuses a date that can't be right" with scenarios {
  with_tool(() => {
    expect run_command("outlook policy unpriced_ann 2025-08-31")
      == refused("2025-08-31 is before the date of hire, 2025-09-01")
    expect run_command("outlook policy unpriced_ann 2027-02-29").exit_code == 2
  })
}

test "bad input is refused, and the message says where it is" with scenarios {
  with_tool(() => {
    expect run_command("days policy nobody") == refused("nobody: no such file or folder")
    save_with("mo", mo, "certificate", "[]")
    expect run_command("days policy mo")
      == refused("mo: line 1: certificate isn't allowed here. Did you mean certificates?")
    save_with("mo", mo, "absences", `[{"from": "2027-02-29", "to": "2027-03-01"}]`)
    expect run_command("days policy mo")
      == refused(`mo: "absences[0].from": must be a date, such as 2026-01-02`)
    save_with("policy", sample_policy, "waiting_days", "-3")
    expect run_command("days policy unpriced_ann")
      == refused(`policy: "waiting_days": must be at least 0`)
    expect run_command("days policy").exit_code == 2
  })
}

test "a record needs only a date of hire and a working week" with scenarios {
  command = each("days policy mo", "outlook policy mo 2027-03-06")
  with_tool(() => {
    save("mo", mo)
    in_full = run_command(command)
    write_file("mo", `{"hired": "2020-01-01", "works": ["mon"]}`)
    expect in_full.exit_code == 0 and run_command(command) == in_full
  })
}

test "rates make no difference to days or outlook" with scenarios {
  (command, date_asked) = each(("days", ""), ("outlook", " 2027-03-29"))
  with_tool(() => {
    expect run_command("{command} policy ann{date_asked}")
      == run_command("{command} policy unpriced_ann{date_asked}")
  })
}

test "every command refuses rates that can't be right" with scenarios {
  command = each(
    "days policy edited",
    "outlook policy edited 2027-03-29",
    "pay policy edited 2027-03-01 2027-03-31",
    "pay policy ann 2027-03-01 2027-03-31 --previous edited",
  )
  clashing = [rate("2027-03-17", 12000), rate("2025-09-01", 10001), rate("2027-03-17", 13000)]
  with_tool(() => {
    save_with("edited", ann, "daily_rates", json.encode(clashing))
    expect run_command(command)
      == refused(`edited: "daily_rates": has two rates that start on the same date`)
    save_with("edited", ann, "daily_rates", `[{"from": "2027-03-17", "pence": -1}]`)
    expect run_command(command) == refused(`edited: "daily_rates[0].pence": must be 0 to 100000000`)
  })
}

// An `Employee` can't hold a possible relapse, so these absences are put straight into the file.
fn save_with_absences(file: Str, employee: Employee, absences: List<Span>) {
  save_with(file, employee, "absences", json.encode(absences))
}

fn refused_as_relapse(file: Str, from: Str) -> CommandResult {
  refused(
    "{file}: the absence from {from} starts during a partial return,"
      + " and covers a day that was worked."
      + " For a relapse, take its dates out of every partial return."
      + " Otherwise, take the worked days out of the absence."
  )
}

// Cat, with her partial return in two pieces.
fn cat_back_for(first: Span, second: Span) -> Employee {
  Employee {
    ..cat,
    partial_returns: [first, second].map(dates => back_on([:mon, :tue, :wed], dates)),
  }
}

test "an absence that may be a relapse is refused, by its first date" with scenarios {
  command = each(
    "days policy cat",
    "outlook policy cat 2027-02-01",
    "outlook policy cat 2027-04-01",
    "pay policy cat 2027-04-01 2027-04-30",
    "pay policy ann 2027-04-01 2027-04-30 --previous cat",
  )
  with_tool(() => {
    save_with_absences("cat", cat, [march(1, 5), march(15, 19)])
    expect run_command(command) == refused_as_relapse("cat", "2027-03-15")
    save_with_absences("cat", cat, [march(1, 5), march(8, 8)])
    expect run_command(command) == refused_as_relapse("cat", "2027-03-08")

    // It starts in one partial return, and the days that were worked are in another.
    save_with_absences("cat", cat_back_for(march(8, 12), march(15, 26)), [
      march(1, 5),
      march(11, 16),
    ])
    expect run_command(command) == refused_as_relapse("cat", "2027-03-11")

    // The earliest is named, and the one from the 11th isn't at fault.
    save_with_absences("cat", cat, [march(22, 23), march(11, 12), march(14, 15), march(24, 24)])
    expect run_command(command) == refused_as_relapse("cat", "2027-03-14")
  })
}

test "a relapse is paid once the partial return is ended before it" with scenarios {
  relapse = """
    2027-03-15 mon  full pay     certified
    2027-03-16 tue  full pay     certified
    2027-03-17 wed  full pay     certified
    2027-03-18 thu  full pay     certified
    2027-03-19 fri  full pay     certified
    """
  with_tool(() => {
    save_with_absences("cat", cat_back_for(march(8, 14), march(22, 26)), [
      march(1, 5),
      march(15, 19),
    ])
    result = run_command("days policy cat")
    expect result.stdout.contains(relapse)
    expect last_line(result) == "Left 0 9 20"
  })
}

test "doing as the refusal says gives a level to every working day of a relapse" (
  world: World,
  offset: Several,
  length: Several,
) with scenarios {
  employee = Employee { ..world.employee(), absences: [] }
  Employee { works, partial_returns, .. } = employee
  relapses = partial_returns
    .map(back => min(days_after(back.from, offset), back.to))
    .map(from => Span { from, to: days_after(from, 2 * length) })
  relapse =
    relapses.first_where(absence => must_be_refused(absence, works, partial_returns)) else return
  working = relapse.from.through(relapse.to).filter(day => works.has(sickpay.weekday_of(day)))
  others =
    clerk(world.policy(), employee).map(entry => entry.date).filter(day => not relapse.has(day))
  with_tool(() => {
    save_with_absences("record", employee, [relapse])
    expect run_command("days policy record") == refused_as_relapse("record", "{relapse.from}")
    mended = Employee { ..employee, partial_returns: taken_out(relapse, partial_returns) }
    save_with_absences("record", mended, [relapse])
    listed = run_command("days policy record").stdout
      .lines()
      .filter_map(line => Date.read(line.first_bytes(10)))
    expect listed == (working + others).sorted()
  })
}

test "an absence on a partial return's other days, or from before it, changes nothing"
    with scenarios {
  with_tool(() => {
    save("cat", cat)
    planned = run_command("days policy cat")
    expect last_line(planned) == "Left 0 12 20"
    save_with_absences("cat", cat, [march(1, 5), march(18, 21)])
    expect run_command("days policy cat") == planned
    save_with_absences("cat", cat, [march(1, 26)])
    expect run_command("days policy cat") == planned
  })
}

test "pay prices the run's days, and lists those that await a certificate" with scenarios {
  expected = """
    Pay run from 2027-03-01 to 2027-03-18

    2027-03-01 mon  waiting day    0.00
    2027-03-02 tue  waiting day    0.00
    2027-03-08 mon  waiting day    0.00
    2027-03-09 tue  full pay     100.01
    2027-03-10 wed  full pay     100.01
    2027-03-11 thu  full pay     100.01
    2027-03-12 fri  full pay     100.01
    2027-03-15 mon  withheld       0.00
    2027-03-16 tue  withheld       0.00
    2027-03-17 wed  withheld       0.00

    Awaiting a certificate
    2027-03-15 mon  by 2027-03-20  100.01
    2027-03-16 tue  by 2027-03-21   50.01
    2027-03-17 wed  by 2027-03-22   60.00

    Full pay     4  400.04
    Half pay     0    0.00
    Not paid     6    0.00
    Adjustments  0    0.00
    Total           400.04
    """
  policy = each("policy", "untrusting")
  with_tool(() => {
    save_with("untrusting", trusting, "pay_on_trust", "false")
    expect run_command("pay {policy} ann 2027-03-01 2027-03-18") == printed(expected)
  })
}

test "pay settles the days that a certificate restored during the run" with scenarios {
  expected = """
    Pay run from 2027-03-19 to 2027-03-21

    2027-03-19 fri  withheld  0.00

    Earlier days
    2027-03-16 tue  was withheld, now half pay  50.01
    2027-03-17 wed  was withheld, now half pay  60.00

    Awaiting a certificate
    2027-03-19 fri  by 2027-03-24  60.00

    Full pay     0    0.00
    Half pay     0    0.00
    Not paid     1    0.00
    Adjustments  2  110.01
    Total           110.01
    """
  option = each("", " --previous ann")
  with_tool(() => {
    expect run_command("pay policy ann 2027-03-19 2027-03-21{option}") == printed(expected)
  })
}

test "pay still awaits earlier days, until their limit" with scenarios {
  expected = """
    Pay run from 2027-03-19 to 2027-03-20

    2027-03-19 fri  withheld  0.00

    Awaiting a certificate
    2027-03-16 tue  by 2027-03-21  50.01
    2027-03-17 wed  by 2027-03-22  60.00
    2027-03-19 fri  by 2027-03-24  60.00

    Full pay     0  0.00
    Half pay     0  0.00
    Not paid     1  0.00
    Adjustments  0  0.00
    Total           0.00
    """
  with_tool(() => {
    expect run_command("pay policy ann 2027-03-19 2027-03-20") == printed(expected)
  })
}

fn empty_run(from: Str, to: Str) -> CommandResult {
  printed("""
    Pay run from {from} to {to}

    Full pay     0  0.00
    Half pay     0  0.00
    Not paid     0  0.00
    Adjustments  0  0.00
    Total           0.00
    """)
}

test "a run with nothing to list has only its title and its totals" with scenarios {
  with_tool(() => {
    expect run_command("pay policy ann 2027-03-22 2027-03-31")
      == empty_run("2027-03-22", "2027-03-31")
    expect run_command("pay policy ann 2020-01-01 2020-01-31")
      == empty_run("2020-01-01", "2020-01-31")
  })
}

test "one run over the month pays what the three shorter ones do" with scenarios {
  ending = """
    2027-03-15 mon  withheld       0.00
    2027-03-16 tue  half pay      50.01
    2027-03-17 wed  half pay      60.00
    2027-03-19 fri  withheld       0.00

    Full pay     4  400.04
    Half pay     2  110.01
    Not paid     5    0.00
    Adjustments  0    0.00
    Total           510.05
    """
  with_tool(() => {
    expect run_command("pay policy ann 2027-03-01 2027-03-31").stdout.ends_with("{ending}\n")
  })
}

const april_after_edit = "pay policy edited 2027-04-01 2027-04-30 --previous ann"

test "an absence that's entered late is settled, but only with --previous" with scenarios {
  expected = """
    Pay run from 2027-04-01 to 2027-04-30

    Earlier days
    2027-02-26 fri  was not missed, now waiting day    0.00
    2027-03-08 mon  was waiting day, now full pay    100.01

    Full pay     0    0.00
    Half pay     0    0.00
    Not paid     0    0.00
    Adjustments  2  100.01
    Total           100.01
    """
  with_tool(() => {
    save("edited", Employee {
      ..ann,
      absences: [march(1, 2), span("2027-02-26", "2027-02-26"), march(8, 17)],
    })

    expect run_command(april_after_edit) == printed(expected)
    expect run_command("pay policy edited 2027-04-01 2027-04-30")
      == empty_run("2027-04-01", "2027-04-30")
  })
}

test "an absence that's removed takes back what was overpaid" with scenarios {
  expected = """
    Pay run from 2027-04-01 to 2027-04-30

    Earlier days
    2027-03-01 mon  was waiting day, now not missed     0.00
    2027-03-02 tue  was waiting day, now not missed     0.00
    2027-03-09 tue  was full pay, now waiting day    -100.01
    2027-03-10 wed  was full pay, now waiting day    -100.01
    2027-03-16 tue  was half pay, now full pay         50.00
    2027-03-17 wed  was half pay, now full pay         60.00

    Full pay     0    0.00
    Half pay     0    0.00
    Not paid     0    0.00
    Adjustments  6  -90.02
    Total           -90.02
    """
  with_tool(() => {
    save("edited", Employee { ..ann, absences: [march(8, 17)] })
    expect run_command(april_after_edit) == printed(expected)
  })
}

test "a backdated rise is settled" with scenarios {
  expected = """
    Pay run from 2027-04-01 to 2027-04-30

    Earlier days
    2027-03-11 thu  was full pay, now full pay  19.99
    2027-03-12 fri  was full pay, now full pay  19.99
    2027-03-16 tue  was half pay, now half pay   9.99

    Full pay     0   0.00
    Half pay     0   0.00
    Not paid     0   0.00
    Adjustments  3  49.97
    Total           49.97
    """
  with_tool(() => {
    save("edited", Employee {
      ..ann,
      daily_rates: [rate("2027-03-11", 12000), rate("2025-09-01", 10001)],
    })

    expect run_command(april_after_edit) == printed(expected)
  })
}

test "a certificate that's entered late is settled" with scenarios {
  expected = """
    Pay run from 2027-04-01 to 2027-04-30

    Earlier days
    2027-03-16 tue  was withheld, now half pay  50.01
    2027-03-17 wed  was withheld, now half pay  60.00

    Full pay     0    0.00
    Half pay     0    0.00
    Not paid     0    0.00
    Adjustments  2  110.01
    Total           110.01
    """
  with_tool(() => {
    save("edited", Employee { ..ann, certificates: [] })
    expect run_command("pay policy ann 2027-04-01 2027-04-30 --previous edited")
      == printed(expected)
  })
}

test "pay names the earliest date that lacks a rate, and its file" with scenarios {
  with_tool(() => {
    save("edited", Employee { ..ann, daily_rates: [rate("2027-03-17", 12000)] })
    expect run_command("pay policy edited 2027-03-01 2027-03-31")
      == refused("edited: has no daily rate for 2027-03-09")
    expect run_command("pay policy edited 2027-03-19 2027-03-31")
      == refused("edited: has no daily rate for 2027-03-16")
    expect run_command("pay policy edited 2027-03-22 2027-03-31")
      == empty_run("2027-03-22", "2027-03-31")
    records = each(
      "edited 2027-04-01 2027-04-30 --previous ann",
      "ann 2027-04-01 2027-04-30 --previous edited",
    )
    expect run_command("pay policy {records}")
      == refused("edited: has no daily rate for 2027-03-09")
  })
}

test "pay refuses a run that ends before it starts, and a previous record that's missing"
    with scenarios {
  with_tool(() => {
    expect run_command("pay policy ann 2027-03-31 2027-03-01")
      == refused("the run ends on 2027-03-01, before it starts on 2027-03-31")
    expect run_command("pay policy ann 2027-03-01 2027-03-31 --previous nobody")
      == refused("nobody: no such file or folder")
  })
}

test "pay shows the days on trust, and still lists them as awaited" with scenarios {
  expected = """
    Pay run from 2027-03-01 to 2027-03-18

    2027-03-01 mon  waiting day    0.00
    2027-03-02 tue  waiting day    0.00
    2027-03-08 mon  waiting day    0.00
    2027-03-09 tue  full pay     100.01
    2027-03-10 wed  full pay     100.01
    2027-03-11 thu  full pay     100.01
    2027-03-12 fri  full pay     100.01
    2027-03-15 mon  on trust     100.01
    2027-03-16 tue  on trust      50.01
    2027-03-17 wed  on trust      60.00

    Awaiting a certificate
    2027-03-15 mon  by 2027-03-20  100.01
    2027-03-16 tue  by 2027-03-21   50.01
    2027-03-17 wed  by 2027-03-22   60.00

    Full pay     4  400.04
    Half pay     0    0.00
    On trust     3  210.02
    Not paid     3    0.00
    Adjustments  0    0.00
    Total           610.06
    """
  with_tool(() => {
    expect run_command("pay trusting ann 2027-03-01 2027-03-18") == printed(expected)
  })
}

// What a trusting run from March 1 prints after the 12th, which is the last self-certified day.
fn after_the_12th(to: Str) -> CommandResult {
  result = run_command("pay trusting ann 2027-03-01 {to}")
  (_, rest) = result.stdout.cut_text("2027-03-12 fri  full pay     100.01\n")
  CommandResult { ..result, stdout: rest else result.stdout }
}

test "a day is on trust until the cut-off is its last date" with scenarios {
  with_tool(() => {
    expect after_the_12th("2027-03-19") == printed("""
      2027-03-15 mon  on trust     100.01
      2027-03-16 tue  on trust      50.01
      2027-03-17 wed  on trust      60.00
      2027-03-19 fri  on trust      60.00

      Awaiting a certificate
      2027-03-15 mon  by 2027-03-20  100.01
      2027-03-16 tue  by 2027-03-21   50.01
      2027-03-17 wed  by 2027-03-22   60.00
      2027-03-19 fri  by 2027-03-24   60.00

      Full pay     4  400.04
      Half pay     0    0.00
      On trust     4  270.02
      Not paid     3    0.00
      Adjustments  0    0.00
      Total           670.06
      """)
    expect after_the_12th("2027-03-20") == printed("""
      2027-03-15 mon  withheld       0.00
      2027-03-16 tue  on trust      50.01
      2027-03-17 wed  on trust      60.00
      2027-03-19 fri  on trust      60.00

      Awaiting a certificate
      2027-03-16 tue  by 2027-03-21  50.01
      2027-03-17 wed  by 2027-03-22  60.00
      2027-03-19 fri  by 2027-03-24  60.00

      Full pay     4  400.04
      Half pay     0    0.00
      On trust     3  170.01
      Not paid     4    0.00
      Adjustments  0    0.00
      Total           570.05
      """)
  })
}

test "a day whose certificate has come isn't on trust" with scenarios {
  with_tool(() => {
    expect after_the_12th("2027-03-21") == printed("""
      2027-03-15 mon  withheld       0.00
      2027-03-16 tue  half pay      50.01
      2027-03-17 wed  half pay      60.00
      2027-03-19 fri  on trust      60.00

      Awaiting a certificate
      2027-03-19 fri  by 2027-03-24  60.00

      Full pay     4  400.04
      Half pay     2  110.01
      On trust     1   60.00
      Not paid     4    0.00
      Adjustments  0    0.00
      Total           570.05
      """)
  })
}

test "the On trust line is there even if nothing is awaited" with scenarios {
  with_tool(() => {
    expect after_the_12th("2027-03-31") == printed("""
      2027-03-15 mon  withheld       0.00
      2027-03-16 tue  half pay      50.01
      2027-03-17 wed  half pay      60.00
      2027-03-19 fri  withheld       0.00

      Full pay     4  400.04
      Half pay     2  110.01
      On trust     0    0.00
      Not paid     5    0.00
      Adjustments  0    0.00
      Total           510.05
      """)
    save("trusting", Policy { ..trusting, certificate_limit_days: 0 })
    expect after_the_12th("2027-03-17") == printed("""
      2027-03-15 mon  withheld       0.00
      2027-03-16 tue  withheld       0.00
      2027-03-17 wed  withheld       0.00

      Full pay     4  400.04
      Half pay     0    0.00
      On trust     0    0.00
      Not paid     6    0.00
      Adjustments  0    0.00
      Total           400.04
      """)
  })
}

// With the 610.06 that was paid up to the 18th, these make the 510.05 of one run over the month.
test "later runs settle the days that were paid on trust" with scenarios {
  with_tool(() => {
    expect run_command("pay trusting ann 2027-03-19 2027-03-21 --previous ann") == printed("""
      Pay run from 2027-03-19 to 2027-03-21

      2027-03-19 fri  on trust  60.00

      Earlier days
      2027-03-15 mon  was on trust, now withheld  -100.01
      2027-03-16 tue  was on trust, now half pay     0.00
      2027-03-17 wed  was on trust, now half pay     0.00

      Awaiting a certificate
      2027-03-19 fri  by 2027-03-24  60.00

      Full pay     0     0.00
      Half pay     0     0.00
      On trust     1    60.00
      Not paid     0     0.00
      Adjustments  3  -100.01
      Total            -40.01
      """)
    expect last_line(run_command("pay trusting ann 2027-03-22 2027-03-31 --previous ann"))
      == "Total -60.00"
  })
}

// A run on an unchanged record, after the policy has gone from one file to another.
fn after_change(was: Str, now: Str, record: Str, from: Str, to: Str) -> CommandResult {
  run_command(
    "pay {now} {record} 2027-{from} 2027-{to} --previous {record} --previous-policy {was}"
  )
}

// With the 400.04 that was paid up to the 18th, the first of these makes 510.05.
test "turning trust on takes back nothing, and pays the days that are still awaited"
    with scenarios {
  with_tool(() => {
    expect after_change("policy", "trusting", "ann", "03-19", "03-31") == printed("""
      Pay run from 2027-03-19 to 2027-03-31

      2027-03-19 fri  withheld  0.00

      Earlier days
      2027-03-16 tue  was withheld, now half pay  50.01
      2027-03-17 wed  was withheld, now half pay  60.00

      Full pay     0    0.00
      Half pay     0    0.00
      On trust     0    0.00
      Not paid     1    0.00
      Adjustments  2  110.01
      Total           110.01
      """)
    expect after_change("policy", "trusting", "ann", "03-19", "03-19") == printed("""
      Pay run from 2027-03-19 to 2027-03-19

      2027-03-19 fri  on trust  60.00

      Earlier days
      2027-03-15 mon  was withheld, now on trust  100.01
      2027-03-16 tue  was withheld, now on trust   50.01
      2027-03-17 wed  was withheld, now on trust   60.00

      Awaiting a certificate
      2027-03-15 mon  by 2027-03-20  100.01
      2027-03-16 tue  by 2027-03-21   50.01
      2027-03-17 wed  by 2027-03-22   60.00
      2027-03-19 fri  by 2027-03-24   60.00

      Full pay     0    0.00
      Half pay     0    0.00
      On trust     1   60.00
      Not paid     0    0.00
      Adjustments  3  210.02
      Total           270.02
      """)
  })
}

// With the 610.06 that was paid up to the 18th, the first of these makes 510.05.
test "turning trust off pays no day twice, and takes back those still awaited" with scenarios {
  with_tool(() => {
    expect after_change("trusting", "policy", "ann", "03-19", "03-31") == printed("""
      Pay run from 2027-03-19 to 2027-03-31

      2027-03-19 fri  withheld  0.00

      Earlier days
      2027-03-15 mon  was on trust, now withheld  -100.01
      2027-03-16 tue  was on trust, now half pay     0.00
      2027-03-17 wed  was on trust, now half pay     0.00

      Full pay     0     0.00
      Half pay     0     0.00
      Not paid     1     0.00
      Adjustments  3  -100.01
      Total           -100.01
      """)
    expect after_change("trusting", "policy", "ann", "03-19", "03-19") == printed("""
      Pay run from 2027-03-19 to 2027-03-19

      2027-03-19 fri  withheld  0.00

      Earlier days
      2027-03-15 mon  was on trust, now withheld  -100.01
      2027-03-16 tue  was on trust, now withheld   -50.01
      2027-03-17 wed  was on trust, now withheld   -60.00

      Awaiting a certificate
      2027-03-15 mon  by 2027-03-20  100.01
      2027-03-16 tue  by 2027-03-21   50.01
      2027-03-17 wed  by 2027-03-22   60.00
      2027-03-19 fri  by 2027-03-24   60.00

      Full pay     0     0.00
      Half pay     0     0.00
      Not paid     1     0.00
      Adjustments  3  -210.02
      Total           -210.02
      """)
  })
}

fn refused_as_open(began: Str) -> CommandResult {
  refused(
    "the policy has changed, and the spell from {began} is still open."
      + " Keep the old policy for this employee for now."
  )
}

test "another change of policy waits until no absence would continue the spell" with scenarios {
  (was, now) = each(("fortnight", "policy"), ("policy", "fortnight"))
  with_tool(() => {
    save("fortnight", Policy { ..sample_policy, self_certified_days: 14 })
    expect after_change(was, now, "ann", "03-19", "03-31") == refused_as_open("2027-03-01")
    expect after_change(was, now, "ann", "04-03", "04-30") == refused_as_open("2027-03-01")
    expect after_change(was, now, "ann", "04-04", "04-30") == empty_run("2027-04-04", "2027-04-30")
  })
}

test "it also waits until neither policy awaits a certificate" with scenarios {
  (was, now) = each(("trusting", "patient"), ("patient", "trusting"))
  with_tool(() => {
    save("patient", Policy { ..trusting, certificate_limit_days: 30 })
    expect after_change(was, now, "ann", "04-18", "04-30") == refused_as_open("2027-03-01")
    expect after_change(was, now, "ann", "04-19", "04-30") == printed("""
      Pay run from 2027-04-19 to 2027-04-30

      Full pay     0  0.00
      Half pay     0  0.00
      On trust     0  0.00
      Not paid     0  0.00
      Adjustments  0  0.00
      Total           0.00
      """)
  })
}

const bob_off_for_weeks = Employee { ..bob, absences: [span("2027-03-15", "2027-04-30")] }
const junior = sample_policy.bands[0]
const senior = sample_policy.bands[1]

test "new bands don't change a spell that's under way" with scenarios {
  with_tool(() => {
    save("bob", bob_off_for_weeks)
    save("reduced", Policy { ..sample_policy, bands: [junior, Band { ..senior, full_days: 10 }] })
    expect after_change("policy", "reduced", "bob", "04-01", "04-30")
      == refused_as_open("2027-03-15")
    expect after_change("policy", "reduced", "bob", "06-01", "06-30")
      == empty_run("2027-06-01", "2027-06-30")
  })
}

test "the order of bands is no change of policy, and nor is a false pay_on_trust" with scenarios {
  reordered = Policy { ..sample_policy, bands: [senior, junior] }
  with_tool(() => {
    save("bob", bob_off_for_weeks)
    save_with("reordered", reordered, "pay_on_trust", "false")
    expect last_line(after_change("policy", "reordered", "bob", "04-01", "04-30"))
      == "Total 1600.00"
  })
}

fn refused_without_previous(from: Str) -> CommandResult {
  refused(
    "a policy pays on trust, and a working day was missed before {from}."
      + " Give --previous the record that the last run used."
  )
}

test "with trust, a run after a missed day needs --previous" with scenarios {
  with_tool(() => {
    expect last_line(run_command("pay trusting ann 2027-03-01 2027-03-31")) == "Total 510.05"
    for from in ["2027-03-02", "2027-03-19"] {
      expect run_command("pay trusting ann {from} 2027-03-31") == refused_without_previous(from)
    }

    save("well", Employee { hired: ann.hired, works: ann.works, daily_rates: ann.daily_rates })
    expect last_line(run_command("pay trusting ann 2027-03-19 2027-03-31 --previous well"))
      == "Total 510.05"
    expect last_line(run_command("pay policy ann 2027-03-19 2027-03-31")) == "Total 110.01"
  })
}

// Any of the record's sickness may have been entered since the last run, and so never paid.
test "without --previous, no run takes money back" (source: Source, seed: u32, choice: u8)
    with scenarios {
  paydays = history(source, seed, true)
  Payday { policy, employee, from, to, previous_policy, .. } = paydays[Int(choice) % paydays.size]
  was_off = clerk(policy, employee).any(entry => entry.date < from)
  with_tool(() => {
    save("now", policy)
    save("was", previous_policy)
    save("record", employee)
    result = run_command("pay now record {from} {to} --previous-policy was")
    expect not result.stdout.contains(" -")
    if was_off and (policy.pay_on_trust or previous_policy.pay_on_trust) {
      expect result == refused_without_previous("{from}")
    } else {
      expect result.exit_code == 0
    }
  })
}

test "the dates are refused first, then no --previous, then an open spell, then no rate"
    with scenarios {
  with_tool(() => {
    save("patient", Policy { ..trusting, certificate_limit_days: 30 })
    expect run_command("pay policy unpriced_ann 2027-03-19 2027-03-18 --previous-policy patient")
      == refused("the run ends on 2027-03-18, before it starts on 2027-03-19")
    command = "pay policy unpriced_ann 2027-03-19 2027-03-31"
    expect run_command("{command} --previous-policy patient")
      == refused_without_previous("2027-03-19")
    expect run_command("{command} --previous-policy patient --previous unpriced_ann")
      == refused_as_open("2027-03-01")
    expect run_command("{command} --previous-policy trusting --previous unpriced_ann")
      == refused("unpriced_ann: has no daily rate for 2027-03-15")
  })
}

// Bob, with a return in two steps.
fn bob_back_for(first: Span, second: Span) -> Employee {
  Employee {
    ..bob,
    partial_returns: [back_on([:mon, :tue], first), back_on([:mon, :tue, :wed], second)],
  }
}

test "a relapse is to be taken out of every step of a return" with scenarios {
  command = "pay policy bob 2027-03-01 2027-03-31"
  absences: List<Span> = [march(1, 5), march(10, 19)]
  with_tool(() => {
    save_with_absences("bob", bob_back_for(march(8, 12), march(15, 26)), absences)
    result = run_command(command)
    expect result.exit_code == 2 and result.stderr.contains("2027-03-10")
    expect result.stderr.contains("every partial return")
    save_with_absences("bob", bob_back_for(march(8, 9), march(20, 26)), absences)
    expect last_line(run_command(command)) == "Total 1200.00"
  })
}

test "every command refuses a pay_on_trust that isn't true or false" with scenarios {
  value = each(`"yes"`, `"true"`, "1", "0", "null")
  reason = if value == "null" { "is null" } else { "must be true or false" }
  command = each(
    "days trusting ann",
    "outlook trusting ann 2027-03-29",
    "pay trusting ann 2027-03-01 2027-03-18",
  )
  with_tool(() => {
    save_with("trusting", trusting, "pay_on_trust", value)
    expect run_command(command) == refused(`trusting: "pay_on_trust": ` + reason)
  })
}

test "pay_on_trust makes no difference to days or outlook" with scenarios {
  command = each("days policy ann", "outlook policy ann 2027-03-29")
  with_tool(() => {
    expect run_command(command.replace("policy", "trusting")) == run_command(command)
  })
}

test "damaged input gets an answer or a refusal" (position: u16, new_byte: u8?, is_policy: Bool)
    with scenarios {
  var input = copy if is_policy { policy_json } else { unpriced_ann_json }
  index = Int(position) % input.size
  if new_byte is some(byte) { input[index] = byte } else { input.truncate(index) }
  with_tool(() => {
    write_file(if is_policy { "policy" } else { "unpriced_ann" }, input)
    result = run_command("days policy unpriced_ann")
    expect (result.exit_code, result.stdout.is_empty()) is (0, false) | (2, true)
  })
}

test "a reader that goes away ends the tool with 141" with scenarios {
  with_tool(() => {
    process = start_command("days policy unpriced_ann")
    process.close_output()
    expect process.wait_for_exit(1m) == 141
  })
}
