// Absences during a partial return: which are refused, and how to enter them instead.
import json
import sickpay { Employee, Span }
import time { Date }
import server/scenarios { CommandResult, run_command }
import ../testing/generators/worlds { Several, World }
import ../testing/models/ledger_clerk { clerk }
import ../testing/models/relapse_clerk { must_be_refused, taken_out }
import ../testing/tool { bob, cat, last_line, refused, save, save_with, with_tool }
import ../testing/values { back_on, days_after, march }

// An `Employee` can't hold a possible relapse, so these absences are put straight into the file.
fn save_with_absences(file: Str, employee: Employee, absences: List<Span>) {
  save_with(file, employee, "absences", json.encode(absences))
}

// Cat, with her partial return in two pieces.
fn cat_back_for(first: Span, second: Span) -> Employee {
  Employee {
    ..cat,
    partial_returns: [first, second].map(dates => back_on([:mon, :tue, :wed], dates)),
  }
}

// Bob, with a return in two steps.
fn bob_back_for(first: Span, second: Span) -> Employee {
  Employee {
    ..bob,
    partial_returns: [back_on([:mon, :tue], first), back_on([:mon, :tue, :wed], second)],
  }
}

fn refused_as_relapse(file: Str, from: Str) -> CommandResult {
  refused(
    "{file}: the absence from {from} starts during a partial return,"
      + " and covers a day that was worked."
      + " For a relapse, take its dates out of every partial return."
      + " Otherwise, take the worked days out of the absence."
  )
}

test "an absence that may be a relapse is refused, by its first date" with scenarios {
  command = each(
    "days policy cat",
    "outlook policy cat 2027-02-01",
    "outlook policy cat 2027-04-01",
    "pay policy cat 2027-04-01 2027-04-30",
    "pay policy ann 2027-04-01 2027-04-30 --previous cat",
  )
  with_tool(() => {
    save_with_absences("cat", cat, [march(1, 5), march(15, 19)])
    expect run_command(command) == refused_as_relapse("cat", "2027-03-15")
    save_with_absences("cat", cat, [march(1, 5), march(8, 8)])
    expect run_command(command) == refused_as_relapse("cat", "2027-03-08")

    // It starts in one partial return, and the days that were worked are in another.
    save_with_absences("cat", cat_back_for(march(8, 12), march(15, 26)), [
      march(1, 5),
      march(11, 16),
    ])
    expect run_command(command) == refused_as_relapse("cat", "2027-03-11")

    // The earliest is named, and the one from the 11th isn't at fault.
    save_with_absences("cat", cat, [march(22, 23), march(11, 12), march(14, 15), march(24, 24)])
    expect run_command(command) == refused_as_relapse("cat", "2027-03-14")
  })
}

test "an absence on a partial return's other days, or from before it, changes nothing"
    with scenarios {
  with_tool(() => {
    save("cat", cat)
    planned = run_command("days policy cat")
    expect last_line(planned) == "Left 0 12 20"
    save_with_absences("cat", cat, [march(1, 5), march(18, 21)])
    expect run_command("days policy cat") == planned
    save_with_absences("cat", cat, [march(1, 26)])
    expect run_command("days policy cat") == planned
  })
}

test "a relapse is paid once the partial return is ended before it" with scenarios {
  relapse = """
    2027-03-15 mon  full pay     certified
    2027-03-16 tue  full pay     certified
    2027-03-17 wed  full pay     certified
    2027-03-18 thu  full pay     certified
    2027-03-19 fri  full pay     certified
    """
  with_tool(() => {
    save_with_absences("cat", cat_back_for(march(8, 14), march(22, 26)), [
      march(1, 5),
      march(15, 19),
    ])
    result = run_command("days policy cat")
    expect result.stdout.contains(relapse)
    expect last_line(result) == "Left 0 9 20"
  })
}

test "a relapse is to be taken out of every step of a return" with scenarios {
  command = "pay policy bob 2027-03-01 2027-03-31"
  absences: List<Span> = [march(1, 5), march(10, 19)]
  with_tool(() => {
    save_with_absences("bob", bob_back_for(march(8, 12), march(15, 26)), absences)
    result = run_command(command)
    expect result.exit_code == 2 and result.stderr.contains("2027-03-10")
    expect result.stderr.contains("every partial return")
    save_with_absences("bob", bob_back_for(march(8, 9), march(20, 26)), absences)
    expect last_line(run_command(command)) == "Total 1200.00"
  })
}

test "doing as the refusal says gives a level to every working day of a relapse" (
  world: World,
  offset: Several,
  length: Several,
) with scenarios {
  employee = Employee { ..world.employee(), absences: [] }
  Employee { works, partial_returns, .. } = employee
  relapses = partial_returns
    .map(back => min(days_after(back.from, offset), back.to))
    .map(from => Span { from, to: days_after(from, 2 * length) })
  relapse =
    relapses.first_where(absence => must_be_refused(absence, works, partial_returns)) else return
  working = relapse.from.through(relapse.to).filter(day => works.has(sickpay.weekday_of(day)))
  others =
    clerk(world.policy(), employee).map(entry => entry.date).filter(day => not relapse.has(day))
  with_tool(() => {
    save_with_absences("record", employee, [relapse])
    expect run_command("days policy record") == refused_as_relapse("record", "{relapse.from}")
    mended = Employee { ..employee, partial_returns: taken_out(relapse, partial_returns) }
    save_with_absences("record", mended, [relapse])
    listed = run_command("days policy record").stdout
      .lines()
      .filter_map(line => Date.read(line.first_bytes(10)))
    expect listed == (working + others).sorted()
  })
}
