{
  "hired": "2025-09-01",
  "works": ["mon", "tue", "wed", "thu", "fri"],
  "absences": [
    {"from": "2027-03-01", "to": "2027-03-02"},
    {"from": "2027-03-08", "to": "2027-03-17"}
  ],
  "partial_returns": [
    {"from": "2027-03-18", "to": "2027-03-19", "works": ["thu"]}
  ],
  "certificates": [
    {"from": "2027-03-15", "to": "2027-03-17", "received": "2027-03-21"}
  ],
  "daily_rates": [
    {"from": "2027-03-17", "pence": 12000},
    {"from": "2025-09-01", "pence": 10001}
  ]
}
