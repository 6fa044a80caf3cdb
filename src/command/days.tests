// The `days` command.
import sickpay { Band, Employee, Policy }
import server/scenarios { run_command }
import ../testing/tool { mo, printed, sample_policy, save, with_tool }
import ../testing/values { certificate, march, span }

test "days labels each missed day" with scenarios {
  expected = """
    Spell from 2027-03-01 to 2027-03-19

    2027-03-01 mon  waiting day
    2027-03-02 tue  waiting day
    2027-03-08 mon  waiting day
    2027-03-09 tue  full pay     self-certified
    2027-03-10 wed  full pay     self-certified
    2027-03-11 thu  full pay     self-certified
    2027-03-12 fri  full pay     self-certified
    2027-03-15 mon  withheld     certificate came too late (would be full pay)
    2027-03-16 tue  half pay     restored by a late certificate
    2027-03-17 wed  half pay     restored by a late certificate
    2027-03-19 fri  withheld     no certificate (would be half pay)

                                    Waiting  Full  Half
    Earned by 18 months of service              5     5
    Used earlier, since 2026-03-01              0     0
    At the start of the spell             3     5     5
    Left                                  0     0     2
    """
  with_tool(() => {
    expect run_command("days policy unpriced_ann") == printed(expected)
  })
}

test "days prints every spell, with each number in its own place" with scenarios {
  expected = """
    Spell from 2027-03-01 to 2027-03-22

    2027-03-01 mon  waiting day
    2027-03-08 mon  full pay     certified
    2027-03-15 mon  full pay     certified
    2027-03-22 mon  full pay     certified

                                    Waiting  Full  Half
    Earned by 86 months of service              7     9
    Used earlier, since 2023-03-01              0     0
    At the start of the spell             1     7     9
    Left                                  0     4     9

    Spell from 2030-03-04 to 2030-03-11

    2030-03-04 mon  waiting day
    2030-03-11 mon  withheld     no certificate (would be full pay)

                                     Waiting  Full  Half
    Earned by 122 months of service              7     9
    Used earlier, since 2026-03-04               3     0
    At the start of the spell              1     4     9
    Left                                   0     3     9
    """
  with_tool(() => {
    save("policy", Policy {
      ..sample_policy,
      waiting_days: 1,
      link_gap_days: 56,
      rolling_months: 48,
      bands: [Band { from_months: 0, full_days: 7, half_days: 9 }],
    })

    save("mo", Employee {
      ..mo,
      absences: [span("2030-03-04", "2030-03-11"), march(1, 22)],
      certificates: [certificate(march(8, 22), "2027-03-08")],
    })

    expect run_command("days policy mo") == printed(expected)
  })
}

test "days says when there's nothing to list, or nothing left" with scenarios {
  with_tool(() => {
    save("mo", mo)
    expect run_command("days policy mo") == printed("No absences.")
    save("mo", Employee { ..mo, absences: [march(6, 7)] })
    expect run_command("days policy mo").stdout.contains("\nNo working days were missed.\n")
    save("mo", Employee { ..mo, absences: [span("2027-03-01", "2027-12-27")] })
    expect run_command("days policy mo").stdout
      .contains("2027-12-27 mon  unpaid       no allowance left\n")
  })
}
