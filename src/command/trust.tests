// The `pay` command, with a policy that pays on trust.
import sickpay { Employee, Policy }
import server/scenarios { CommandResult, run_command }
import ../testing/generators/paydays { Payday, Source, history }
import ../testing/models/ledger_clerk { clerk }
import ../testing/tool {
  ann, bob, last_line, printed, refused_without_previous, save, trusting, with_tool,
}
import ../testing/values { march }

// What a trusting run from March 1 prints after the 12th, which is the last self-certified day.
fn after_the_12th(to: Str) -> CommandResult {
  result = run_command("pay trusting ann 2027-03-01 {to}")
  (_, rest) = result.stdout.cut_text("2027-03-12 fri  full pay     100.01\n")
  CommandResult { ..result, stdout: rest else result.stdout }
}

test "pay shows the days on trust, and still lists them as awaited" with scenarios {
  expected = """
    Pay run from 2027-03-01 to 2027-03-18

    2027-03-01 mon  waiting day    0.00
    2027-03-02 tue  waiting day    0.00
    2027-03-08 mon  waiting day    0.00
    2027-03-09 tue  full pay     100.01
    2027-03-10 wed  full pay     100.01
    2027-03-11 thu  full pay     100.01
    2027-03-12 fri  full pay     100.01
    2027-03-15 mon  on trust     100.01
    2027-03-16 tue  on trust      50.01
    2027-03-17 wed  on trust      60.00

    Awaiting a certificate
    2027-03-15 mon  by 2027-03-20  100.01
    2027-03-16 tue  by 2027-03-21   50.01
    2027-03-17 wed  by 2027-03-22   60.00

    Full pay     4  400.04
    Half pay     0    0.00
    On trust     3  210.02
    Not paid     3    0.00
    Adjustments  0    0.00
    Total           610.06
    """
  with_tool(() => {
    expect run_command("pay trusting ann 2027-03-01 2027-03-18") == printed(expected)
  })
}

test "a day is on trust until the cut-off is its last date" with scenarios {
  with_tool(() => {
    expect after_the_12th("2027-03-19") == printed("""
      2027-03-15 mon  on trust     100.01
      2027-03-16 tue  on trust      50.01
      2027-03-17 wed  on trust      60.00
      2027-03-19 fri  on trust      60.00

      Awaiting a certificate
      2027-03-15 mon  by 2027-03-20  100.01
      2027-03-16 tue  by 2027-03-21   50.01
      2027-03-17 wed  by 2027-03-22   60.00
      2027-03-19 fri  by 2027-03-24   60.00

      Full pay     4  400.04
      Half pay     0    0.00
      On trust     4  270.02
      Not paid     3    0.00
      Adjustments  0    0.00
      Total           670.06
      """)
    expect after_the_12th("2027-03-20") == printed("""
      2027-03-15 mon  withheld       0.00
      2027-03-16 tue  on trust      50.01
      2027-03-17 wed  on trust      60.00
      2027-03-19 fri  on trust      60.00

      Awaiting a certificate
      2027-03-16 tue  by 2027-03-21  50.01
      2027-03-17 wed  by 2027-03-22  60.00
      2027-03-19 fri  by 2027-03-24  60.00

      Full pay     4  400.04
      Half pay     0    0.00
      On trust     3  170.01
      Not paid     4    0.00
      Adjustments  0    0.00
      Total           570.05
      """)
  })
}

test "a day whose certificate has come isn't on trust" with scenarios {
  with_tool(() => {
    expect after_the_12th("2027-03-21") == printed("""
      2027-03-15 mon  withheld       0.00
      2027-03-16 tue  half pay      50.01
      2027-03-17 wed  half pay      60.00
      2027-03-19 fri  on trust      60.00

      Awaiting a certificate
      2027-03-19 fri  by 2027-03-24  60.00

      Full pay     4  400.04
      Half pay     2  110.01
      On trust     1   60.00
      Not paid     4    0.00
      Adjustments  0    0.00
      Total           570.05
      """)
  })
}

test "the On trust line is there even if nothing is awaited" with scenarios {
  with_tool(() => {
    expect after_the_12th("2027-03-31") == printed("""
      2027-03-15 mon  withheld       0.00
      2027-03-16 tue  half pay      50.01
      2027-03-17 wed  half pay      60.00
      2027-03-19 fri  withheld       0.00

      Full pay     4  400.04
      Half pay     2  110.01
      On trust     0    0.00
      Not paid     5    0.00
      Adjustments  0    0.00
      Total           510.05
      """)
    save("trusting", Policy { ..trusting, certificate_limit_days: 0 })
    expect after_the_12th("2027-03-17") == printed("""
      2027-03-15 mon  withheld       0.00
      2027-03-16 tue  withheld       0.00
      2027-03-17 wed  withheld       0.00

      Full pay     4  400.04
      Half pay     0    0.00
      On trust     0    0.00
      Not paid     6    0.00
      Adjustments  0    0.00
      Total           400.04
      """)
  })
}

// With the 610.06 that was paid up to the 18th, these make the 510.05 of one run over the month.
test "later runs settle the days that were paid on trust" with scenarios {
  with_tool(() => {
    expect run_command("pay trusting ann 2027-03-19 2027-03-21 --previous ann") == printed("""
      Pay run from 2027-03-19 to 2027-03-21

      2027-03-19 fri  on trust  60.00

      Earlier days
      2027-03-15 mon  was on trust, now withheld  -100.01
      2027-03-16 tue  was on trust, now half pay     0.00
      2027-03-17 wed  was on trust, now half pay     0.00

      Awaiting a certificate
      2027-03-19 fri  by 2027-03-24  60.00

      Full pay     0     0.00
      Half pay     0     0.00
      On trust     1    60.00
      Not paid     0     0.00
      Adjustments  3  -100.01
      Total            -40.01
      """)
    expect last_line(run_command("pay trusting ann 2027-03-22 2027-03-31 --previous ann"))
      == "Total -60.00"
  })
}

test "with trust, a run after a missed day needs --previous" with scenarios {
  with_tool(() => {
    expect last_line(run_command("pay trusting ann 2027-03-01 2027-03-31")) == "Total 510.05"
    for from in ["2027-03-02", "2027-03-19"] {
      expect run_command("pay trusting ann {from} 2027-03-31") == refused_without_previous(from)
    }

    save("well", Employee { hired: ann.hired, works: ann.works, daily_rates: ann.daily_rates })
    expect last_line(run_command("pay trusting ann 2027-03-19 2027-03-31 --previous well"))
      == "Total 510.05"
    expect last_line(run_command("pay policy ann 2027-03-19 2027-03-31")) == "Total 110.01"
  })
}

test "sickness on days off alone doesn't call for --previous" with scenarios {
  with_tool(() => {
    save("bob", Employee { ..bob, absences: [march(6, 12)] })
    expect last_line(run_command("pay trusting bob 2027-03-08 2027-03-31")) == "Total 200.00"
    expect run_command("pay trusting bob 2027-03-09 2027-03-31")
      == refused_without_previous("2027-03-09")
  })
}

// Any of the record's sickness may have been entered since the last run, and so never paid.
test "without --previous, no run takes money back" (source: Source, seed: u32, choice: u8)
    with scenarios {
  paydays = history(source, seed, true)
  Payday { policy, employee, from, to, previous_policy, .. } = paydays[Int(choice) % paydays.size]
  was_off = clerk(policy, employee).any(entry => entry.date < from)
  with_tool(() => {
    save("now", policy)
    save("was", previous_policy)
    save("record", employee)
    result = run_command("pay now record {from} {to} --previous-policy was")
    expect not result.stdout.contains(" -")
    if was_off and (policy.pay_on_trust or previous_policy.pay_on_trust) {
      expect result == refused_without_previous("{from}")
    } else {
      expect result.exit_code == 0
    }
  })
}

test "pay_on_trust makes no difference to days or outlook" with scenarios {
  command = each("days policy ann", "outlook policy ann 2027-03-29")
  with_tool(() => {
    expect run_command(command.replace("policy", "trusting")) == run_command(command)
  })
}
