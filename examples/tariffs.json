[
  {
    "name": "Summer night, to 10 m", "term": "nightly", "price": 34.00,
    "season": { "first_night": "2026-04-01", "last_night": "2026-09-30" },
    "max_length": 10
  },
  {
    "name": "Summer week, to 10 m", "term": "weekly", "price": 185.00,
    "season": { "first_night": "2026-04-01", "last_night": "2026-09-30" },
    "max_length": 10
  },
  {
    "name": "Summer month, to 10 m", "term": "monthly", "price": 590.00,
    "season": { "first_night": "2026-04-01", "last_night": "2026-09-30" },
    "max_length": 10
  },
  {
    "name": "Summer night, to 13 m", "term": "nightly", "price": 42.00,
    "season": { "first_night": "2026-04-01", "last_night": "2026-09-30" },
    "min_length": 10.01, "max_length": 13
  },
  {
    "name": "Summer week, to 13 m", "term": "weekly", "price": 230.00,
    "season": { "first_night": "2026-04-01", "last_night": "2026-09-30" },
    "min_length": 10.01, "max_length": 13
  },
  {
    "name": "Summer month, to 13 m", "term": "monthly", "price": 720.00,
    "season": { "first_night": "2026-04-01", "last_night": "2026-09-30" },
    "min_length": 10.01, "max_length": 13
  },
  {
    "name": "Summer season, to 13 m", "term": "seasonal", "price": 3650.00,
    "season": { "first_night": "2026-04-01", "last_night": "2026-09-30" },
    "max_length": 13
  },
  {
    "name": "Winter night", "term": "nightly", "price": 22.00,
    "season": { "first_night": "2026-10-01", "last_night": "2027-03-31" },
    "max_length": 13
  },
  {
    "name": "Winter month", "term": "monthly", "price": 340.00,
    "season": { "first_night": "2026-10-01", "last_night": "2027-03-31" },
    "max_length": 13
  },
  {
    "name": "Winter season, inner basin", "term": "seasonal", "price": 1400.00,
    "season": { "first_night": "2026-10-01", "last_night": "2027-03-31" },
    "max_length": 13, "berths": ["C1", "C2", "C3"]
  }
]
