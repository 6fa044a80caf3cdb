// The `outlook` command.
import sickpay { Employee, Policy }
import server/scenarios { run_command }
import ../testing/tool { bob, cat, last_line, printed, refused, sample_policy, save, with_tool }

test "outlook shows what's left, and what another absence would get" with scenarios {
  expected = """
    An absence starting on 2027-03-29 would continue the spell from 2027-03-01.

                                    Waiting  Full  Half
    Earned by 18 months of service              5     5
    Used earlier, since 2026-03-01              0     0
    At the start of the spell             3     5     5
    Left                                  0     0     2

    If it went on without a break:
    Half pay            from 2027-03-29 mon
    Unpaid              from 2027-03-31 wed
    No certificate needed
    """
  with_tool(() => {
    expect run_command("outlook policy unpriced_ann 2027-03-29") == printed(expected)
  })
}

test "outlook shows the allowance recovering" with scenarios {
  expected = """
    An absence starting on 2028-03-13 would begin a new spell.

                                    Waiting  Full  Half
    Earned by 30 months of service             20    20
    Used earlier, since 2027-03-13              1     3
    At the start of the spell             3    19    17
    Left                                  3    19    17

    If it went on without a break:
    Waiting days        from 2028-03-13 mon
    Full pay            from 2028-03-16 thu
    Half pay            from 2028-04-12 wed
    Unpaid              from 2028-05-05 fri
    Certificate needed  from 2028-03-20 mon
    """
  with_tool(() => {
    expect run_command("outlook policy unpriced_ann 2028-03-13") == printed(expected)
  })
}

test "outlook doesn't ask for a certificate that's on file" with scenarios {
  expected = """
    Full pay            from 2027-03-15 mon
    Half pay            from 2027-04-06 tue
    Unpaid              from 2027-05-04 tue
    Certificate needed  from 2027-03-29 mon
    """
  with_tool(() => {
    save("cat", cat)
    expect run_command("outlook policy cat 2027-03-15").stdout.ends_with("break:\n{expected}\n")
  })
}

test "outlook doesn't ask for a certificate for a day off or a waiting day" with scenarios {
  expected = """
    Waiting days        from 2027-03-08 mon
    Full pay            from 2027-03-11 thu
    Half pay            from 2027-04-08 thu
    Unpaid              from 2027-05-06 thu
    Certificate needed  from 2027-03-11 thu
    """
  with_tool(() => {
    save("policy", Policy { ..sample_policy, self_certified_days: 0 })
    save("bob", Employee { ..bob, certificates: [] })
    expect run_command("outlook policy bob 2027-03-06").stdout.ends_with("break:\n{expected}\n")
  })
}

test "outlook counts a later certificate, for just the days that it came in time for"
    with scenarios {
  with_tool(() => {
    expect last_line(run_command("outlook policy unpriced_ann 2027-03-15"))
      == "Certificate needed from 2027-03-15 mon"
    expect last_line(run_command("outlook policy unpriced_ann 2027-03-16"))
      == "Certificate needed from 2027-03-18 thu"
  })
}

test "outlook refuses a date that can't be right" with scenarios {
  with_tool(() => {
    expect run_command("outlook policy unpriced_ann 2025-08-31")
      == refused("2025-08-31 is before the date of hire, 2025-09-01")
    expect run_command("outlook policy unpriced_ann 2027-02-29").exit_code == 2
  })
}
