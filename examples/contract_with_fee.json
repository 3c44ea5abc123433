{
  "starts": "2026-04-01",
  "annual_price": 4800.00,
  "berth": "A7",
  "boat_length": 9.5,
  "changes": [
    { "on": "2026-06-20", "berth": "C2", "boat_length": 11.2 }
  ],
  "leaving_fee_percent": 10,
  "perks": [
    { "name": "Lift ashore", "price": 260.00, "used_on": "2026-05-09" },
    { "name": "Hull wash", "price": 85.00, "used_on": "2026-05-10", "earned_on": "2026-07-01" }
  ]
}
