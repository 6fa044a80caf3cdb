import ./testing/values { date, standard }

test "a band starts on the month that it names" {
  expect standard.allowance_after(2) == Allowance { full_days: 0, half_days: 0 }
  expect standard.allowance_after(3) == Allowance { full_days: 4, half_days: 3 }
  expect standard.allowance_after(23) == Allowance { full_days: 4, half_days: 3 }
  expect standard.allowance_after(24) == Allowance { full_days: 10, half_days: 10 }
}

test "bands may be in any order" {
  backward = Policy { ..standard, bands: standard.bands.reversed() }
  months = each(0..30)
  expect backward.allowance_after(months) == standard.allowance_after(months)
}

test "two bands can't start together" {
  band = `{"from_months": 0, "full_days": 1, "half_days": 1}`
  text = json.encode(Policy { ..standard, bands: [] }).replace("[]", "[{band}, {band}]")
  _ = json.decode_strict<Policy>(text) catch e {
    expect "{e}" == "has two bands that start at the same length of service"
    return
  }

  expect false
}

test "no number in a policy may be negative" {
  field = each(
    "waiting_days",
    "link_gap_days",
    "rolling_months",
    "self_certified_days",
    "certificate_limit_days",
    "from_months",
    "full_days",
    "half_days",
  )
  text = json.encode(standard).replace("\"{field}\":", "\"{field}\":-")
  _ = json.decode_strict<Policy>(text) catch e {
    expect "{e}".ends_with("{field}\": must be at least 0")
    return
  }

  expect false
}

test "the window goes back by calendar months" {
  expect standard.window_start(date("2027-03-01")) == date("2026-03-01")
  expect standard.window_start(date("2028-02-29")) == date("2027-02-28")
  endless = Policy { ..standard, rolling_months: Int.max_value() }
  expect endless.window_start(date("2027-03-01")) == date("0000-01-01")
}

test "a window of several years goes back all of them" {
  starts = [18, 24, 36, 48].map(
    months => Policy { ..standard, rolling_months: months }.window_start(date("2028-02-29"))
  )
  expect starts == ["2026-08-29", "2026-02-28", "2025-02-28", "2024-02-29"].map(text => date(text))
}
