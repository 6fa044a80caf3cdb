// Runs the real command on a simulated machine, and has the people, the files and the answers that
// its tests share.
import json { Json }
import sickpay { Employee, Policy }
import server/scenarios { CommandResult, write_file }
import ../main { with_main }
import ./values { back_on, certificate, date, march, monday_to_friday, rate, span }

pub const policy_json: [u8] = embed "../../samples/policy.json"
const trusting_json: [u8] = embed "../../samples/policy-on-trust.json"
const ann_json: [u8] = embed "../../samples/ann-with-rates.json"
pub const unpriced_ann_json: [u8] = embed "../../samples/ann.json"

fn decoded<T: Json + Owned>(sample: [u8]) -> T {
  json.decode_strict<T>(sample) catch _ { panic("a sample is valid") }
}

pub const sample_policy = decoded<Policy>(policy_json)
pub const trusting = decoded<Policy>(trusting_json)

// She's the sample employee, with her rates.
pub const ann = decoded<Employee>(ann_json)

// He's paid 100.00 a day, and has a certificate for March and April.
pub const bob = Employee {
  hired: date("2020-01-06"),
  works: monday_to_friday,
  certificates: [certificate(span("2027-03-01", "2027-04-30"), "2027-03-01")],
  daily_rates: [rate("2020-01-06", 10000)],
}

// She's off for a week, and then comes back for three days a week.
pub const cat = Employee {
  hired: date("2020-01-06"),
  works: monday_to_friday,
  absences: [march(1, 5)],
  partial_returns: [back_on([:mon, :tue, :wed], march(8, 26))],
  certificates: [certificate(march(8, 26), "2027-03-08")],
}

// He only works on Mondays.
pub const mo = Employee { hired: date("2020-01-01"), works: [:mon] }

// Runs the scene on a machine that has the four files in samples/, under shorter names.
pub fn with_tool(scene: fn()) {
  with_main(() => {
    write_file("policy", policy_json)
    write_file("trusting", trusting_json)
    write_file("ann", ann_json)
    write_file("unpriced_ann", unpriced_ann_json)
    scene()
  })
}

// Saves a policy or a record.
pub fn save<T: Json>(file: Str, value: T) { write_file(file, json.encode(value)) }

// Saves it with one field set to some JSON, which may be something that its type can't hold.
pub fn save_with<T: Json>(file: Str, value: T, field: Str, field_json: Str) {
  var fields = json.Tree.read_json(json.encode(value)) else panic("it was just encoded")
  _ = fields.put(field, json.Tree.read_json(field_json) else panic("a test's JSON is valid"))
  write_file(file, fields.json())
}

pub fn printed(lines: Str) -> CommandResult { CommandResult { stdout: "{lines}\n" } }

pub fn empty_run(from: Str, to: Str) -> CommandResult {
  printed("""
    Pay run from {from} to {to}

    Full pay     0  0.00
    Half pay     0  0.00
    Not paid     0  0.00
    Adjustments  0  0.00
    Total           0.00
    """)
}

pub fn refused(message: Str) -> CommandResult {
  CommandResult { exit_code: 2, stderr: "sickpay: {message}\n" }
}

pub fn refused_without_previous(from: Str) -> CommandResult {
  refused(
    "a policy pays on trust, and a working day was missed before {from}."
      + " Give --previous the record that the last run used."
  )
}

// The last line that was printed, without its padding.
pub fn last_line(result: CommandResult) -> Text? {
  result.stdout.lines().last().map(line => line.words().list().join(" "))
}
