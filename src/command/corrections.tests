// The `pay` command, when the record has been corrected since the last run.
import sickpay { Employee }
import server/scenarios { run_command }
import ../testing/tool { ann, bob, empty_run, last_line, printed, save, with_tool }
import ../testing/values { date, march, rate, span }

const april_after_edit = "pay policy edited 2027-04-01 2027-04-30 --previous ann"

test "an absence that's entered late is settled, but only with --previous" with scenarios {
  expected = """
    Pay run from 2027-04-01 to 2027-04-30

    Earlier days
    2027-02-26 fri  was not missed, now waiting day    0.00
    2027-03-08 mon  was waiting day, now full pay    100.01

    Full pay     0    0.00
    Half pay     0    0.00
    Not paid     0    0.00
    Adjustments  2  100.01
    Total           100.01
    """
  with_tool(() => {
    save("edited", Employee {
      ..ann,
      absences: [march(1, 2), span("2027-02-26", "2027-02-26"), march(8, 17)],
    })

    expect run_command(april_after_edit) == printed(expected)
    expect run_command("pay policy edited 2027-04-01 2027-04-30")
      == empty_run("2027-04-01", "2027-04-30")
  })
}

test "an absence that's removed takes back what was overpaid" with scenarios {
  expected = """
    Pay run from 2027-04-01 to 2027-04-30

    Earlier days
    2027-03-01 mon  was waiting day, now not missed     0.00
    2027-03-02 tue  was waiting day, now not missed     0.00
    2027-03-09 tue  was full pay, now waiting day    -100.01
    2027-03-10 wed  was full pay, now waiting day    -100.01
    2027-03-16 tue  was half pay, now full pay         50.00
    2027-03-17 wed  was half pay, now full pay         60.00

    Full pay     0    0.00
    Half pay     0    0.00
    Not paid     0    0.00
    Adjustments  6  -90.02
    Total           -90.02
    """
  with_tool(() => {
    save("edited", Employee { ..ann, absences: [march(8, 17)] })
    expect run_command(april_after_edit) == printed(expected)
  })
}

test "a backdated rise is settled" with scenarios {
  expected = """
    Pay run from 2027-04-01 to 2027-04-30

    Earlier days
    2027-03-11 thu  was full pay, now full pay  19.99
    2027-03-12 fri  was full pay, now full pay  19.99
    2027-03-16 tue  was half pay, now half pay   9.99

    Full pay     0   0.00
    Half pay     0   0.00
    Not paid     0   0.00
    Adjustments  3  49.97
    Total           49.97
    """
  with_tool(() => {
    save("edited", Employee {
      ..ann,
      daily_rates: [rate("2027-03-11", 12000), rate("2025-09-01", 10001)],
    })

    expect run_command(april_after_edit) == printed(expected)
  })
}

test "a certificate that's entered late is settled" with scenarios {
  expected = """
    Pay run from 2027-04-01 to 2027-04-30

    Earlier days
    2027-03-16 tue  was withheld, now half pay  50.01
    2027-03-17 wed  was withheld, now half pay  60.00

    Full pay     0    0.00
    Half pay     0    0.00
    Not paid     0    0.00
    Adjustments  2  110.01
    Total           110.01
    """
  with_tool(() => {
    save("edited", Employee { ..ann, certificates: [] })
    expect run_command("pay policy ann 2027-04-01 2027-04-30 --previous edited")
      == printed(expected)
  })
}

test "a corrected date of hire settles the days that its band pays differently" with scenarios {
  expected = """
    Pay run from 2027-04-01 to 2027-04-30

    Earlier days
    2027-03-16 tue  was half pay, now full pay  50.00
    2027-03-17 wed  was half pay, now full pay  60.00

    Full pay     0    0.00
    Half pay     0    0.00
    Not paid     0    0.00
    Adjustments  2  110.00
    Total           110.00
    """
  with_tool(() => {
    save("edited", Employee { ..ann, hired: date("2024-09-01") })
    expect run_command(april_after_edit) == printed(expected)
  })
}

test "editing the working week reprices the past" with scenarios {
  expected = """
    Pay run from 2027-06-01 to 2027-06-30

    Earlier days
    2027-03-11 thu  was full pay, now not missed  -100.01
    2027-03-12 fri  was full pay, now not missed  -100.01
    2027-03-16 tue  was half pay, now full pay      50.00
    2027-03-17 wed  was half pay, now full pay      60.00
    2027-03-19 fri  was withheld, now not missed     0.00

    Full pay     0    0.00
    Half pay     0    0.00
    Not paid     0    0.00
    Adjustments  5  -90.02
    Total           -90.02
    """
  with_tool(() => {
    save("edited", Employee { ..ann, works: [:mon, :tue, :wed] })
    expect run_command("pay policy edited 2027-06-01 2027-06-30 --previous ann")
      == printed(expected)
  })
}

test "somebody else's record as --previous is taken for a correction" with scenarios {
  with_tool(() => {
    save("bob", bob)
    expect last_line(run_command("pay policy bob 2027-04-01 2027-04-30 --previous ann"))
      == "Total -510.05"
  })
}
