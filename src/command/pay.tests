// The `pay` command, on a record and a policy that don't change.
import sickpay { Employee }
import server/scenarios { run_command }
import ../testing/tool {
  ann, bob, empty_run, last_line, printed, refused, save, save_with, trusting, with_tool,
}
import ../testing/values { certificate, march, rate, span }

test "pay prices the run's days, and lists those that await a certificate" with scenarios {
  expected = """
    Pay run from 2027-03-01 to 2027-03-18

    2027-03-01 mon  waiting day    0.00
    2027-03-02 tue  waiting day    0.00
    2027-03-08 mon  waiting day    0.00
    2027-03-09 tue  full pay     100.01
    2027-03-10 wed  full pay     100.01
    2027-03-11 thu  full pay     100.01
    2027-03-12 fri  full pay     100.01
    2027-03-15 mon  withheld       0.00
    2027-03-16 tue  withheld       0.00
    2027-03-17 wed  withheld       0.00

    Awaiting a certificate
    2027-03-15 mon  by 2027-03-20  100.01
    2027-03-16 tue  by 2027-03-21   50.01
    2027-03-17 wed  by 2027-03-22   60.00

    Full pay     4  400.04
    Half pay     0    0.00
    Not paid     6    0.00
    Adjustments  0    0.00
    Total           400.04
    """
  policy = each("policy", "untrusting")
  with_tool(() => {
    save_with("untrusting", trusting, "pay_on_trust", "false")
    expect run_command("pay {policy} ann 2027-03-01 2027-03-18") == printed(expected)
  })
}

test "pay settles the days that a certificate restored during the run" with scenarios {
  expected = """
    Pay run from 2027-03-19 to 2027-03-21

    2027-03-19 fri  withheld  0.00

    Earlier days
    2027-03-16 tue  was withheld, now half pay  50.01
    2027-03-17 wed  was withheld, now half pay  60.00

    Awaiting a certificate
    2027-03-19 fri  by 2027-03-24  60.00

    Full pay     0    0.00
    Half pay     0    0.00
    Not paid     1    0.00
    Adjustments  2  110.01
    Total           110.01
    """
  option = each("", " --previous ann")
  with_tool(() => {
    expect run_command("pay policy ann 2027-03-19 2027-03-21{option}") == printed(expected)
  })
}

test "pay still awaits earlier days, until their limit" with scenarios {
  expected = """
    Pay run from 2027-03-19 to 2027-03-20

    2027-03-19 fri  withheld  0.00

    Awaiting a certificate
    2027-03-16 tue  by 2027-03-21  50.01
    2027-03-17 wed  by 2027-03-22  60.00
    2027-03-19 fri  by 2027-03-24  60.00

    Full pay     0  0.00
    Half pay     0  0.00
    Not paid     1  0.00
    Adjustments  0  0.00
    Total           0.00
    """
  with_tool(() => {
    expect run_command("pay policy ann 2027-03-19 2027-03-20") == printed(expected)
  })
}

test "a run with nothing to list has only its title and its totals" with scenarios {
  with_tool(() => {
    expect run_command("pay policy ann 2027-03-22 2027-03-31")
      == empty_run("2027-03-22", "2027-03-31")
    expect run_command("pay policy ann 2020-01-01 2020-01-31")
      == empty_run("2020-01-01", "2020-01-31")
  })
}

test "one run over the month pays what the three shorter ones do" with scenarios {
  ending = """
    2027-03-15 mon  withheld       0.00
    2027-03-16 tue  half pay      50.01
    2027-03-17 wed  half pay      60.00
    2027-03-19 fri  withheld       0.00

    Full pay     4  400.04
    Half pay     2  110.01
    Not paid     5    0.00
    Adjustments  0    0.00
    Total           510.05
    """
  with_tool(() => {
    expect run_command("pay policy ann 2027-03-01 2027-03-31").stdout.ends_with("{ending}\n")
  })
}

test "a public holiday that's left out of an absence is a return to work" with scenarios {
  command = "pay policy bob 2027-03-01 2027-04-30"
  uncertified = Employee { ..bob, certificates: [] }
  with_tool(() => {
    save("bob", Employee { ..uncertified, absences: [span("2027-03-19", "2027-04-05")] })
    expect last_line(run_command(command)) == "Total 200.00"
    save("bob", Employee {
      ..uncertified,
      absences: [march(19, 25), span("2027-03-30", "2027-04-05")],
    })

    expect last_line(run_command(command)) == "Total 700.00"
  })
}

test "a certificate counts however long before its days it was received" with scenarios {
  with_tool(() => {
    save("edited", Employee { ..ann, certificates: [certificate(march(15, 17), "2026-03-21")] })
    result = run_command("pay policy edited 2027-03-01 2027-03-31")
    expect result.stdout.contains("\n2027-03-15 mon  full pay     100.01\n")
    expect last_line(result) == "Total 610.06"
  })
}

test "pay names the earliest date that lacks a rate, and its file" with scenarios {
  with_tool(() => {
    save("edited", Employee { ..ann, daily_rates: [rate("2027-03-17", 12000)] })
    expect run_command("pay policy edited 2027-03-01 2027-03-31")
      == refused("edited: has no daily rate for 2027-03-09")
    expect run_command("pay policy edited 2027-03-19 2027-03-31")
      == refused("edited: has no daily rate for 2027-03-16")
    expect run_command("pay policy edited 2027-03-22 2027-03-31")
      == empty_run("2027-03-22", "2027-03-31")
    records = each(
      "edited 2027-04-01 2027-04-30 --previous ann",
      "ann 2027-04-01 2027-04-30 --previous edited",
    )
    expect run_command("pay policy {records}")
      == refused("edited: has no daily rate for 2027-03-09")
  })
}

test "pay refuses a run that ends before it starts, and a previous record that's missing"
    with scenarios {
  with_tool(() => {
    expect run_command("pay policy ann 2027-03-31 2027-03-01")
      == refused("the run ends on 2027-03-01, before it starts on 2027-03-31")
    expect run_command("pay policy ann 2027-03-01 2027-03-31 --previous nobody")
      == refused("nobody: no such file or folder")
  })
}

test "rates make no difference to days or outlook" with scenarios {
  (command, date_asked) = each(("days", ""), ("outlook", " 2027-03-29"))
  with_tool(() => {
    expect run_command("{command} policy ann{date_asked}")
      == run_command("{command} policy unpriced_ann{date_asked}")
  })
}
