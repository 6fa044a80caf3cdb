import ./testing/values { certificate, march, no_self_certifying, three_days_self_certified }

// The evidence for a day in an absence that lasts all of March 2027.
fn on(
  day: Int,
  certificates: List<Certificate>,
  policy: Policy = three_days_self_certified,
) -> Evidence {
  evidence_for(policy, [march(1, 31)], certificates, march(day, day).from)
}

test "the first days of an absence need no certificate" {
  expect on(3, []) == :self_certified
  expect on(4, []) == :missing
  expect on(1, [], no_self_certifying) == :missing
}

test "a late certificate reaches back exactly as far as the limit" {
  late = [certificate(march(4, 20), "2027-03-15")]
  expect on(9, late) == :too_late
  expect on(10, late) == :restored
  expect on(14, late) == :restored
  expect on(15, late) == :certified
  expect on(14, late, Policy { ..three_days_self_certified, certificate_limit_days: 0 })
    == :too_late
}

test "a certificate does nothing for the days on either side of it" {
  prompt = [certificate(march(10, 12), "2027-03-10")]
  expect [9, 10, 12, 13].map(day => on(day, prompt)) == [:missing, :certified, :certified, :missing]
}

test "the first certificate to arrive counts, wherever it's listed" {
  both = [certificate(march(4, 20), "9999-12-31"), certificate(march(8, 9), "2027-03-10")]
  expect on(8, both) == :restored and on(8, both.reversed()) == :restored
  expect on(7, both) == :too_late
}
