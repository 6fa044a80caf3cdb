// How the command reads its files, and how it ends. Its other tests are in command/, by subject.
import server/scenarios { run_command, start_command, write_file }
import ./testing/tool {
  ann, mo, policy_json, refused, sample_policy, save, save_with, trusting, unpriced_ann_json,
  with_tool,
}
import ./testing/values { rate }

// `main` is private, so the tests in other files reach it through this.
pub fn with_main(scene: fn()) { scenarios.run(main, autostart: false, () => scene()) }

test "bad input is refused, and the message says where it is" with scenarios {
  with_tool(() => {
    expect run_command("days policy nobody") == refused("nobody: no such file or folder")
    save_with("mo", mo, "certificate", "[]")
    expect run_command("days policy mo")
      == refused("mo: line 1: certificate isn't allowed here. Did you mean certificates?")
    save_with("mo", mo, "absences", `[{"from": "2027-02-29", "to": "2027-03-01"}]`)
    expect run_command("days policy mo")
      == refused(`mo: "absences[0].from": must be a date, such as 2026-01-02`)
    save_with("policy", sample_policy, "waiting_days", "-3")
    expect run_command("days policy unpriced_ann")
      == refused(`policy: "waiting_days": must be at least 0`)
    expect run_command("days policy").exit_code == 2
  })
}

test "a record needs only a date of hire and a working week" with scenarios {
  command = each("days policy mo", "outlook policy mo 2027-03-06")
  with_tool(() => {
    save("mo", mo)
    in_full = run_command(command)
    write_file("mo", `{"hired": "2020-01-01", "works": ["mon"]}`)
    expect in_full.exit_code == 0 and run_command(command) == in_full
  })
}

test "every command refuses a pay_on_trust that isn't true or false" with scenarios {
  value = each(`"yes"`, `"true"`, "1", "0", "null")
  reason = if value == "null" { "is null" } else { "must be true or false" }
  command = each(
    "days trusting ann",
    "outlook trusting ann 2027-03-29",
    "pay trusting ann 2027-03-01 2027-03-18",
  )
  with_tool(() => {
    save_with("trusting", trusting, "pay_on_trust", value)
    expect run_command(command) == refused(`trusting: "pay_on_trust": ` + reason)
  })
}

test "every command refuses rates that can't be right" with scenarios {
  command = each(
    "days policy edited",
    "outlook policy edited 2027-03-29",
    "pay policy edited 2027-03-01 2027-03-31",
    "pay policy ann 2027-03-01 2027-03-31 --previous edited",
  )
  clashing = [rate("2027-03-17", 12000), rate("2025-09-01", 10001), rate("2027-03-17", 13000)]
  with_tool(() => {
    save_with("edited", ann, "daily_rates", json.encode(clashing))
    expect run_command(command)
      == refused(`edited: "daily_rates": has two rates that start on the same date`)
    save_with("edited", ann, "daily_rates", `[{"from": "2027-03-17", "pence": -1}]`)
    expect run_command(command) == refused(`edited: "daily_rates[0].pence": must be 0 to 100000000`)
  })
}

test "damaged input gets an answer or a refusal" (position: u16, new_byte: u8?, is_policy: Bool)
    with scenarios {
  var input = copy if is_policy { policy_json } else { unpriced_ann_json }
  index = Int(position) % input.size
  if new_byte is some(byte) { input[index] = byte } else { input.truncate(index) }
  with_tool(() => {
    write_file(if is_policy { "policy" } else { "unpriced_ann" }, input)
    result = run_command("days policy unpriced_ann")
    expect (result.exit_code, result.stdout.is_empty()) is (0, false) | (2, true)
  })
}

test "a reader that goes away ends the tool with 141" with scenarios {
  with_tool(() => {
    process = start_command("days policy unpriced_ann")
    process.close_output()
    expect process.wait_for_exit(1m) == 141
  })
}
