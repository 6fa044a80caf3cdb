import ./testing/generators/worlds { World }
import ./testing/models/relapse_clerk { must_be_refused }
import ./testing/values { back_on, date, days_after, dee, march, monday_to_friday }

fn missed_in_march(absences: List<Span>, partial_returns: List<PartialReturn> = []) -> List<Int> {
  employee = Employee {
    hired: date("2020-01-01"),
    works: monday_to_friday,
    absences,
    partial_returns,
  }

  employee.missed_days(march(1, 31)).map(missed => Int(missed.day))
}

test "only working days are missed, and each of them once" {
  expect missed_in_march([march(8, 9), march(4, 8)]) == [4, 5, 8, 9]
  expect missed_in_march([march(6, 7)]).is_empty()
}

test "the days worked in a partial return aren't missed" {
  expect missed_in_march([march(4, 16)], [back_on([:mon, :thu], march(8, 14))])
    == [4, 5, 9, 10, 12, 15, 16]
}

test "a partial return needs no absence around it" {
  expect missed_in_march([march(4, 5)], [back_on([:mon, :thu], march(8, 14))]) == [4, 5, 9, 10, 12]
}

test "where partial returns overlap, a day was worked if either says so" {
  expect missed_in_march([], [back_on([:mon], march(1, 5)), back_on([:wed], march(1, 5))])
    == [2, 4, 5]
}

test "the days worked in a long partial return count up to its last week" {
  weeks = each(4, 5, 8, 12, 26, 104)
  monday = date("2027-03-01")
  phased = Span { from: monday, to: days_after(monday, 7 * weeks - 1) }
  sick = Span { from: days_after(monday, -1), to: days_after(phased.to, 7) }
  employee = Employee { ..dee([sick]), partial_returns: [back_on([:mon, :thu], phased)] }
  expect employee.missed_days(sick).size == 3 * weeks + 5
}

fn may_be_relapse(absence: Span, partial: PartialReturn) -> Bool {
  first_possible_relapse(monday_to_friday, [absence], [partial]) is not none
}

test "a possible relapse starts on any date of a partial return, and on no other" {
  phased = back_on([:mon, :tue, :wed], march(8, 24))
  expect [7, 8, 13, 24, 25].map(from => may_be_relapse(march(from, 31), phased))
    == [false, true, true, true, false]
}

test "a possible relapse covers a day of the working week that was worked" {
  expect may_be_relapse(march(9, 15), back_on([:mon, :sat], march(8, 26)))
  expect not may_be_relapse(march(9, 14), back_on([:mon, :sat], march(8, 26)))
  expect not may_be_relapse(march(8, 26), back_on([:sat], march(8, 26)))
  expect not may_be_relapse(march(23, 31), back_on([:mon], march(8, 26)))
}

test "the possible relapse that's named is the first that a clerk would find" (world: World) {
  absences = world.absences.map(stretch => stretch.span())
  partial_returns = world.employee().partial_returns
  refused = absences.filter(absence => must_be_refused(absence, world.works, partial_returns))
  expect first_possible_relapse(world.works, absences, partial_returns)
    == refused.map(absence => absence.from).min()
}

fn refusal(fields: Str) -> Text {
  _ = json.decode_strict<Employee>("\{\"hired\": \"2027-03-02\", {fields}}") catch e {
    return "{e}"
  }

  "accepted"
}

test "a record that can't be right is refused" {
  expect refusal(`"works": ["mon"]`) == "accepted"
  expect refusal(`"works": []`) == `"works": must name at least one day`
  expect refusal(`"works": ["mon"], "absences": [{"from": "2027-03-04", "to": "2027-03-03"}]`)
    == `"absences[0]": ends before it starts`
  expect refusal(`"works": ["mon"], "absences": [{"from": "2027-03-01", "to": "2027-03-03"}]`)
    == "has an absence before the date of hire"
  expect refusal(
    `"works": ["mon"], "partial_returns": [{"from": "2027-03-01", "to": "2027-03-03", "works": ["mon"]}]`
  ) == "has a partial return before the date of hire"
}

test "partial returns and certificates that can't be right are refused too" {
  backward = `"from": "2027-03-04", "to": "2027-03-03"`
  forward = `"from": "2027-03-02", "to": "2027-03-02"`
  expect refusal(one_entry("partial_returns", forward + `, "works": ["mon"]`)) == "accepted"
  expect refusal(one_entry("partial_returns", backward + `, "works": ["mon"]`))
    == `"partial_returns[0]": ends before it starts`
  expect refusal(one_entry("partial_returns", forward + `, "works": []`))
    == `"partial_returns[0].works": must name at least one day`
  expect refusal(one_entry("certificates", forward + `, "received": "2027-03-02"`)) == "accepted"
  expect refusal(one_entry("certificates", backward + `, "received": "2027-03-04"`))
    == `"certificates[0]": ends before it starts`
}

test "a record with a possible relapse is refused" {
  monday = `"from": "2027-03-08", "to": "2027-03-08"`
  back = one_entry("partial_returns", monday + `, "works": ["mon"]`)
  expect refusal(back + `, "absences": [{` + monday + "}]")
    == "has an absence that starts during a partial return, and covers a day that was worked"
}

fn refusal_of_rates(rates: [(Str, Str)]) -> Text {
  entries = rates.map(((from, pence)) => "\{\"from\": \"{from}\", \"pence\": {pence}}")
  refusal(`"works": ["mon"], "daily_rates": [` + entries.join(", ") + "]")
}

test "a rate is a whole number of pence, from 0 to 100,000,000" {
  expect refusal_of_rates([("2027-03-17", "0"), ("2020-01-01", "100000000")]) == "accepted"
  expect refusal_of_rates([("2027-03-17", each("-1", "100000001"))])
    == `"daily_rates[0].pence": must be 0 to 100000000`
  expect refusal_of_rates([("2027-03-17", each("0.5", `"12"`))])
    == `"daily_rates[0].pence": must be a whole number`
  expect refusal_of_rates([("2027-03-17", "null")]) == `"daily_rates[0].pence": is null`
}

test "two rates from one date are refused, even if they're equal and apart" {
  last = each("1", "3")
  expect refusal_of_rates([("2027-03-17", "1"), ("2027-03-18", "2"), ("2027-03-17", last)])
    == `"daily_rates": has two rates that start on the same date`
}

fn one_entry(list: Str, fields: Str) -> Text { "\"works\": [\"mon\"], \"{list}\": [\{{fields}}]" }
