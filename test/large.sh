#!/bin/sh
# Runs the built program on a leap year with a change of berth on every night, far more tariffs and
# perks than a marina has, and the highest prices that it accepts.
set -eu

python3 - <<'PYTHON'
import datetime
import json

days = [str(datetime.date(2028, 1, 1) + datetime.timedelta(n)) for n in range(366)]
berths = [f"B{n}" for n in range(50)]


def tariff(term, price):
    season = {"first_night": days[0], "last_night": days[-1]}
    return {"name": term, "term": term, "price": price, "season": season, "berths": berths}


def save(name, value):
    with open(name, "w") as file:
        json.dump(value, file)


contract = {
    "starts": days[0],
    "annual_price": 10**12,
    "berth": "B0",
    "boat_length": 10,
    "changes": [{"on": day, "berth": berths[n % 50], "boat_length": 10} for n, day in enumerate(days)],
    "perks": [{"name": "lift", "price": 1, "used_on": days[n % 366]} for n in range(10_000)],
}
save("contract.json", contract)
save("earning.json", {
    **contract,
    "berth": "b0",
    "changes": [{**change, "berth": change["berth"].lower()} for change in contract["changes"]],
    "perks": [{**perk, "earned_on": days[-1]} for perk in contract["perks"]],
})
save("fee.json", {**contract, "leaving_fee_percent": 99.99})
terms = [("nightly", 40), ("weekly", 200), ("monthly", 600), ("seasonal", 9000)]
save("many.json", [tariff(term, price + extra) for extra in range(500) for term, price in terms])
save("short.json", [{**tariff("monthly", 600), "season": {"first_night": days[0], "last_night": days[-32]}}])
save("costly.json", [tariff("nightly", 10**12)])


def by_the_meter(priced):
    fields = {name: value for name, value in priced.items() if name != "price"}
    return {**fields, "price_per_meter": priced["price"], "round_up_to": 0.5, "min_charged_length": 7}


# The boat is a centimeter shorter each night, from 13.65 m down to 10 m.
save("shrinking.json", {
    **contract,
    "changes": [{**change, "boat_length": (1365 - n) / 100} for n, change in enumerate(contract["changes"])],
    "perks": [by_the_meter({**perk, "used_on": days[0]}) for perk in contract["perks"]],
})
save("metered.json", [by_the_meter(tariff(term, price + extra)) for extra in range(500) for term, price in terms[1:]])
PYTHON

expect_line() {
  grep -qE -- "$1" out || { echo "expected a line like '$1', but got: $(tail -n 380 out)"; exit 1; }
}

# The first 365 nights take twelve months at 600, and every perk has been used.
"$PROGRAM" contract.json many.json --leaving 2028-12-31 --all-dates > out
expect_line '^Retained +17,200\.00$'
expect_line '^Refund +999,999,982,800\.00$'

"$PROGRAM" contract.json costly.json --leaving 2028-12-31 --all-dates > out
expect_line '^Stays +365,000,000,000,000\.00$'
expect_line '^Refund +0\.00$'

# The fee falls by more each night than a month costs, so it's waived to match the last date, which
# has twelve months, the first day's 28 perks and a fee of 2,731,967,213.11.
"$PROGRAM" fee.json many.json --leaving 2028-01-01 --all-dates > out
expect_line '^Leaving fee, 99\.99% for 366 nights left +999,900,000,000\.00$'
expect_line '^Waived, to match leaving on 2028-12-31 without later perks '
expect_line '^Retained +2,731,974,441\.11$'

# December has no tariff, and staying through it would have earned every perk.
"$PROGRAM" earning.json short.json --leaving 2028-12-01 --all-dates > out
expect_line '^Stays +6,600\.00$'
expect_line '^Note: the refund could be larger if the nights from 2028-12-01 had tariffs\.$'
expect_line '^Note: changes listed from 2028-12-01 on can alter the refund\.$'
expect_line '^2028-11-30 .* could be larger with tariffs from 2028-12-01$'

# Each month pays for the boat of its first night, rounded up, and each perk for 14 m.
"$PROGRAM" shrinking.json metered.json --leaving 2028-12-31 --all-dates > out
expect_line '^monthly +2028-01-01 +2028-01-31 +31 +1 x 8,400\.00 +8,400\.00  14\.00 m at 600\.00$'
expect_line '^Stays +88,200\.00$'
expect_line '^Perks +140,000\.00$'
