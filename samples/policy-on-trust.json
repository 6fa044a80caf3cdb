{
  "waiting_days": 3,
  "link_gap_days": 14,
  "rolling_months": 12,
  "self_certified_days": 7,
  "certificate_limit_days": 5,
  "pay_on_trust": true,
  "bands": [
    {"from_months": 0, "full_days": 5, "half_days": 5},
    {"from_months": 24, "full_days": 20, "half_days": 20}
  ]
}
