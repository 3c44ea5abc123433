[
  {
    "name": "Night", "term": "nightly", "price_per_meter": 3.55,
    "season": { "first_night": "2026-04-01", "last_night": "2027-03-31" }
  },
  {
    "name": "Week", "term": "weekly", "price": 185.00,
    "season": { "first_night": "2026-04-01", "last_night": "2027-03-31" },
    "max_length": 10
  },
  {
    "name": "Month", "term": "monthly", "price_per_meter": 62.00,
    "round_up_to": 0.5, "min_charged_length": 8,
    "season": { "first_night": "2026-04-01", "last_night": "2027-03-31" }
  }
]
