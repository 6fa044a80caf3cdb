// The `pay` command, when the policy has changed since the last run.
import sickpay { Band, Employee, Policy }
import server/scenarios { CommandResult, run_command }
import ../testing/tool {
  bob, empty_run, last_line, printed, refused, refused_without_previous, sample_policy, save,
  save_with, trusting, with_tool,
}
import ../testing/values { march, span }

const junior = sample_policy.bands[0]
const senior = sample_policy.bands[1]
const bob_off_for_weeks = Employee { ..bob, absences: [span("2027-03-15", "2027-04-30")] }

// A run on an unchanged record, after the policy has gone from one file to another.
fn after_change(was: Str, now: Str, record: Str, from: Str, to: Str) -> CommandResult {
  run_command(
    "pay {now} {record} 2027-{from} 2027-{to} --previous {record} --previous-policy {was}"
  )
}

fn refused_as_open(began: Str) -> CommandResult {
  refused(
    "the policy has changed, and the spell from {began} is still open."
      + " Keep the old policy for this employee for now."
  )
}

// With the 400.04 that was paid up to the 18th, the first of these makes 510.05.
test "turning trust on takes back nothing, and pays the days that are still awaited"
    with scenarios {
  with_tool(() => {
    expect after_change("policy", "trusting", "ann", "03-19", "03-31") == printed("""
      Pay run from 2027-03-19 to 2027-03-31

      2027-03-19 fri  withheld  0.00

      Earlier days
      2027-03-16 tue  was withheld, now half pay  50.01
      2027-03-17 wed  was withheld, now half pay  60.00

      Full pay     0    0.00
      Half pay     0    0.00
      On trust     0    0.00
      Not paid     1    0.00
      Adjustments  2  110.01
      Total           110.01
      """)
    expect after_change("policy", "trusting", "ann", "03-19", "03-19") == printed("""
      Pay run from 2027-03-19 to 2027-03-19

      2027-03-19 fri  on trust  60.00

      Earlier days
      2027-03-15 mon  was withheld, now on trust  100.01
      2027-03-16 tue  was withheld, now on trust   50.01
      2027-03-17 wed  was withheld, now on trust   60.00

      Awaiting a certificate
      2027-03-15 mon  by 2027-03-20  100.01
      2027-03-16 tue  by 2027-03-21   50.01
      2027-03-17 wed  by 2027-03-22   60.00
      2027-03-19 fri  by 2027-03-24   60.00

      Full pay     0    0.00
      Half pay     0    0.00
      On trust     1   60.00
      Not paid     0    0.00
      Adjustments  3  210.02
      Total           270.02
      """)
  })
}

// With the 610.06 that was paid up to the 18th, the first of these makes 510.05.
test "turning trust off pays no day twice, and takes back those still awaited" with scenarios {
  with_tool(() => {
    expect after_change("trusting", "policy", "ann", "03-19", "03-31") == printed("""
      Pay run from 2027-03-19 to 2027-03-31

      2027-03-19 fri  withheld  0.00

      Earlier days
      2027-03-15 mon  was on trust, now withheld  -100.01
      2027-03-16 tue  was on trust, now half pay     0.00
      2027-03-17 wed  was on trust, now half pay     0.00

      Full pay     0     0.00
      Half pay     0     0.00
      Not paid     1     0.00
      Adjustments  3  -100.01
      Total           -100.01
      """)
    expect after_change("trusting", "policy", "ann", "03-19", "03-19") == printed("""
      Pay run from 2027-03-19 to 2027-03-19

      2027-03-19 fri  withheld  0.00

      Earlier days
      2027-03-15 mon  was on trust, now withheld  -100.01
      2027-03-16 tue  was on trust, now withheld   -50.01
      2027-03-17 wed  was on trust, now withheld   -60.00

      Awaiting a certificate
      2027-03-15 mon  by 2027-03-20  100.01
      2027-03-16 tue  by 2027-03-21   50.01
      2027-03-17 wed  by 2027-03-22   60.00
      2027-03-19 fri  by 2027-03-24   60.00

      Full pay     0     0.00
      Half pay     0     0.00
      Not paid     1     0.00
      Adjustments  3  -210.02
      Total           -210.02
      """)
  })
}

test "another change of policy waits until no absence would continue the spell" with scenarios {
  (was, now) = each(("fortnight", "policy"), ("policy", "fortnight"))
  with_tool(() => {
    save("fortnight", Policy { ..sample_policy, self_certified_days: 14 })
    expect after_change(was, now, "ann", "03-19", "03-31") == refused_as_open("2027-03-01")
    expect after_change(was, now, "ann", "04-03", "04-30") == refused_as_open("2027-03-01")
    expect after_change(was, now, "ann", "04-04", "04-30") == empty_run("2027-04-04", "2027-04-30")
  })
}

test "it also waits until neither policy awaits a certificate" with scenarios {
  (was, now) = each(("trusting", "patient"), ("patient", "trusting"))
  with_tool(() => {
    save("patient", Policy { ..trusting, certificate_limit_days: 30 })
    expect after_change(was, now, "ann", "04-18", "04-30") == refused_as_open("2027-03-01")
    expect after_change(was, now, "ann", "04-19", "04-30") == printed("""
      Pay run from 2027-04-19 to 2027-04-30

      Full pay     0  0.00
      Half pay     0  0.00
      On trust     0  0.00
      Not paid     0  0.00
      Adjustments  0  0.00
      Total           0.00
      """)
  })
}

test "new bands don't change a spell that's under way" with scenarios {
  with_tool(() => {
    save("bob", bob_off_for_weeks)
    save("reduced", Policy { ..sample_policy, bands: [junior, Band { ..senior, full_days: 10 }] })
    expect after_change("policy", "reduced", "bob", "04-01", "04-30")
      == refused_as_open("2027-03-15")
    expect after_change("policy", "reduced", "bob", "06-01", "06-30")
      == empty_run("2027-06-01", "2027-06-30")
  })
}

test "a change to a band that isn't the employee's waits too" with scenarios {
  with_tool(() => {
    save("bob", bob_off_for_weeks)
    save("raised", Policy { ..sample_policy, bands: [Band { ..junior, full_days: 6 }, senior] })
    expect run_command("pay raised bob 2027-04-01 2027-04-30 --previous-policy policy")
      == refused_as_open("2027-03-15")
  })
}

test "new rules pay a new spell, and adjust no day of an earlier one" with scenarios {
  expected = """
    Pay run from 2027-06-01 to 2027-06-30

    2027-06-07 mon  full pay  100.00
    2027-06-08 tue  full pay  100.00
    2027-06-09 wed  full pay  100.00
    2027-06-10 thu  full pay  100.00
    2027-06-11 fri  full pay  100.00

    Full pay     5  500.00
    Half pay     0    0.00
    On trust     0    0.00
    Not paid     0    0.00
    Adjustments  0    0.00
    Total           500.00
    """
  with_tool(() => {
    save("bob", Employee { ..bob, absences: [march(15, 19), span("2027-06-07", "2027-06-11")] })
    expect last_line(run_command("pay policy bob 2027-03-01 2027-03-31")) == "Total 200.00"
    save("generous", Policy { ..sample_policy, waiting_days: 0, pay_on_trust: true })
    expect after_change("policy", "generous", "bob", "06-01", "06-30") == printed(expected)
  })
}

test "the order of bands is no change of policy, and nor is a false pay_on_trust" with scenarios {
  reordered = Policy { ..sample_policy, bands: [senior, junior] }
  with_tool(() => {
    save("bob", bob_off_for_weeks)
    save_with("reordered", reordered, "pay_on_trust", "false")
    expect last_line(after_change("policy", "reordered", "bob", "04-01", "04-30"))
      == "Total 1600.00"
  })
}

test "a previous policy that's missing or misspelled is refused, by its name" with scenarios {
  command = "pay policy ann 2027-04-01 2027-04-30 --previous-policy former"
  with_tool(() => {
    expect run_command(command) == refused("former: no such file or folder")
    save_with("former", sample_policy, "pay_on_trsut", "true")
    expect run_command(command)
      == refused("former: line 1: pay_on_trsut isn't allowed here. Did you mean pay_on_trust?")
  })
}

test "the dates are refused first, then no --previous, then an open spell, then no rate"
    with scenarios {
  with_tool(() => {
    save("patient", Policy { ..trusting, certificate_limit_days: 30 })
    expect run_command("pay policy unpriced_ann 2027-03-19 2027-03-18 --previous-policy patient")
      == refused("the run ends on 2027-03-18, before it starts on 2027-03-19")
    command = "pay policy unpriced_ann 2027-03-19 2027-03-31"
    expect run_command("{command} --previous-policy patient")
      == refused_without_previous("2027-03-19")
    expect run_command("{command} --previous-policy patient --previous unpriced_ann")
      == refused_as_open("2027-03-01")
    expect run_command("{command} --previous-policy trusting --previous unpriced_ann")
      == refused("unpriced_ann: has no daily rate for 2027-03-15")
  })
}
