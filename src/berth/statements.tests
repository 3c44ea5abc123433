import ./by_hand { Worked, boat_for, fee, perk_payment, tariff_payment }
import ./marinas { Amount, Length, Marina, WaitingPerk, When }
import ./printed { money, rows, signed_money }
import ./samples {
  change, contract, date, lift, nights_and_weeks, schedule_for, tariff, tariff_by_the_meter,
}

test "a statement lists the stays, the perks and the totals" {
  perks: List<Perk> = [
    lift(150, "2026-01-02"),
    lift(20, "2026-01-03", "2026-01-10"),
    lift(70, "2026-03-01"),
  ]
  expect schedule_for(nights_and_weeks, perks).statement(date("2026-01-16")) == """
    Contract from 2026-01-01, leaving on 2026-01-16 after 15 nights

    Tariff   First night  Last night  Nights       Price  Charge
    weekly   2026-01-01   2026-01-14      14  2 x 180.00  360.00
    nightly  2026-01-15   2026-01-15       1   1 x 40.00   40.00

    Perk  Used on     Standing          Charge
    lift  2026-01-02  not earned        150.00
    lift  2026-01-03  earned              0.00
    lift  2026-03-01  not used by then    0.00

    Stays       400.00
    Perks       150.00
    Retained    550.00
    Prepaid   1,000.00
    Refund      450.00

    """
}

test "a statement leaves out the tables that would be empty" {
  expect schedule_for(nights_and_weeks).statement(date("2026-01-01")) == """
    Contract from 2026-01-01, leaving on 2026-01-01 after 0 nights

    Stays         0.00
    Perks         0.00
    Retained      0.00
    Prepaid   1,000.00
    Refund    1,000.00

    """
}

test "a statement says why a charge was waived" {
  late = schedule_for(nights_and_weeks).statement(date("2026-02-12"))
  expect late.contains("Waived, as above the annual price    -80.00\n")

  perks = [lift(150, "2026-01-01", "2026-01-03")]
  almost_earned = schedule_for(nights_and_weeks, perks).statement(date("2026-01-02"))
  expect almost_earned.contains("Waived, to match leaving on 2026-01-03   -110.00\n")
}

test "a later perk that leaves the named date's refund alone doesn't change the wording" {
  next = each(lift(0, "2026-01-03"), lift(70, "2026-01-03", "2026-01-03"), lift(70, "2026-01-04"))
  schedule = schedule_for(nights_and_weeks, [lift(150, "2026-01-01", "2026-01-03"), next])
  statement = schedule.statement(date("2026-01-02"))
  expect statement.contains("Waived, to match leaving on 2026-01-03   -110.00\n")
}

test "a later perk that's itself waived in full doesn't change the wording" {
  // The second week is paid for in full by the 13th, so staying on to earn the next perk costs
  // nothing.
  perks: List<Perk> = [lift(500, "2026-01-01", "2026-01-13"), lift(70, "2026-01-11", "2026-01-14")]
  statement = schedule_for(nights_and_weeks, perks).statement(date("2026-01-10"))
  expect statement.contains("Waived, to match leaving on 2026-01-13   -400.00\n")
}

test "a name can't add a line to a statement" {
  forged = Perk { ..lift(1, "2026-01-01"), name: "lift\nRefund 9,999.00" }
  statement = schedule_for(nights_and_weeks, [forged]).statement(date("2026-01-02"))
  expect not statement.contains("\nRefund 9")
}

test "stays share a line by their charged length, and not by their boat or their price" {
  changes: List<Change> = [change("2026-01-02", "A1", 9.2), change("2026-01-03", "A1", 1200)]
  free = Tariff { ..tariff_by_the_meter(:nightly, 0), round_up_to: 1 }
  schedule = Schedule(Contract { ..contract("2026-01-01"), changes }, [free])
  expect schedule.statement(date("2026-01-04")).contains("""
    Tariff   First night  Last night  Nights     Price  Charge  By the meter
    nightly  2026-01-01   2026-01-02       2  2 x 0.00    0.00  10.00 m at 0.00
    nightly  2026-01-03   2026-01-03       1  1 x 0.00    0.00  1,200.00 m at 0.00

    """)
}

test "a tariff by the meter only adds its column if it's used" {
  tariffs = [tariff(:nightly, 5000), tariff_by_the_meter(:monthly, 1000)]
  schedule = Schedule(contract("2026-01-01"), tariffs)
  expect schedule.statement(date("2026-01-02")).contains("  Charge\n")
  expect schedule.statement(date("2026-01-04")).contains("  10,000.00  10.00 m at 1,000.00\n")
}

// Checks that a table has the last heading exactly when a line has a cell for it.
fn read_headings(lines: [List<Text>], usual: [Text]) {
  is_metered = lines[1..].any(line => line.size > usual.size)
  expect lines[0] == if is_metered { usual + ["By the meter"] } else { copy usual }
}

// Reads the cells that follow a line's charge, as the charged length and the price per meter.
fn read_meter(cells: [Text]) -> (Meters, Money)? {
  expect cells.size <= 1
  (length, some(price)) = (try cells.first()).cut_text(" m at ") else panic("it has both parts")
  (Meters.units(money(length).units), money(price))
}

// Checks that the lines have each held night once, at their tariffs' prices for each stay's longest
// boat, and returns their total.
fn read_stays(printed: Str, marina: Marina, quote: Quote) -> Money {
  lines = rows(printed)
  (agreed, tariffs) = (marina.contract(), marina.all_tariffs())
  read_headings(lines, ["Tariff", "First night", "Last night", "Nights", "Price", "Charge"])

  var listed = 0, total: Money = 0, previous: (Text, (Meters, Money)?)? = none
  for line in lines[1..] {
    [name, first, last, nights, rate, charge, ..] = line else panic("a stay's line has six cells")
    by_the_meter = read_meter(line[6..])
    night_count = nights.to_int() else panic("the nights are a number")
    until = listed + night_count
    expect night_count > 0
      and date(first) == marina.day(listed)
      and date(last) == marina.day(until - 1)

    stays = quote.mix.stays.filter(stay => listed <= stay.from < until)
    expect stays.all(stay => tariffs[stay.tariff].name == name and stay.until <= until)
    expect previous != (name, by_the_meter)

    (count, some(price)) = rate.cut_text(" x ") else panic("a price has a count")
    expect count.to_int() == stays.size
    for stay in stays {
      var longest: Meters = 0
      for night in stay.from..stay.until {
        longest = max(longest, boat_for(marina.day(night), agreed))
      }

      expect tariff_payment(tariffs[stay.tariff], longest)
        == Worked { price: money(price), by_the_meter }
    }

    expect money(charge) == money(price) * stays.size
    (listed, total, previous) = (until, total + money(charge), (name, by_the_meter))
  }

  expect marina.day(listed) == quote.leaving
  total
}

// Checks that each perk has its own line, and returns the total of their charges.
fn read_perks(printed: Str, agreed: Contract, leaving: Date) -> Money {
  lines = rows(printed)
  read_headings(lines, ["Perk", "Used on", "Standing", "Charge"])
  expect lines.size == agreed.perks.size + 1
  for index, perk in agreed.perks {
    cells = lines[index + 1]
    [name, used_on, standing, charge, ..] = cells else panic("a perk's line has four cells")
    payment = perk_payment(perk, agreed)
    expect read_meter(cells[4..]) == payment.by_the_meter
    expect name == perk.name and date(used_on) == perk.used_on
    if perk.used_on > leaving {
      expect standing == "not used by then" and money(charge) == 0
    } else if perk.earned_on is some(on) and on <= leaving {
      expect standing == "earned" and money(charge) == 0
    } else {
      expect standing == "not earned" and money(charge) == payment.price
    }
  }

  lines[1..].sum(line => money(line[3]))
}

// Checks that asking about the date that a waiver names would bear its wording out.
fn read_waiver(wording: Str, schedule: Schedule, quote: Quote, later: Date) {
  if schedule.quote(later).refund == quote.refund {
    expect wording == "Waived, to match leaving on {later}"
    return
  }

  expect wording == "Waived, to match leaving on {later} without later perks"
  perks = schedule.contract.perks.filter(perk => perk.used_on <= quote.leaving)
  without_later_perks = Schedule(Contract { ..schedule.contract, perks }, schedule.tariffs)
  expect without_later_perks.quote(later).refund == quote.refund
}

// Checks that the line has the contract's percentage and the nights left, and returns its fee.
fn read_fee(line: [Text], agreed: Contract, leaving: Date) -> Money {
  left = time.days_between(leaving, agreed.ends())
  nights = if left == 1 { "night" } else { "nights" }
  (percent, rest) = line[0].trim_prefix("Leaving fee, ").cut('%')
  expect agreed.leaving_fee_percent?.units == money(percent).units
  expect rest == " for {left} {nights} left"
  expect money(line[1]) == fee(agreed, left, time.days_between(agreed.starts, agreed.ends()))
  money(line[1])
}

// Checks that the totals lead from the lines' charges to the quote's refund.
fn read_totals(printed: Str, stays: Money, perks: Money, schedule: Schedule, quote: Quote) {
  prepaid = schedule.contract.annual_price
  var lines = rows(printed), waived: Money = 0
  expect lines.all(line => line.size == 2)
  charged_fee: Money = if schedule.contract.leaving_fee_percent is none {
    0
  } else {
    read_fee(lines.remove(2), schedule.contract, quote.leaving)
  }

  if quote.cap is some(cap) {
    waiver = lines.remove(2)
    waived = -signed_money(waiver[1])
    expect waived > 0
    match cap {
      :annual_price => { expect waiver[0] == "Waived, as above the annual price" }
      :later_date(later) => read_waiver(waiver[0], schedule, quote, later)
    }
  }

  retained = stays + perks + charged_fee - waived
  expect lines.map(line => line[0]) == ["Stays", "Perks", "Retained", "Prepaid", "Refund"]
  expect lines.map(line => money(line[1])) == [stays, perks, retained, prepaid, prepaid - retained]
  expect prepaid - retained == quote.refund
}

fn expect_to_add_up(marina: Marina, schedule: Schedule, leaving: Date) {
  quote = schedule.quote(leaving) catch refusal {
    expect schedule.statement(leaving) fails reason and reason == refusal
    return
  }

  held = time.days_between(marina.day(0), leaving)
  nights = if held == 1 { "night" } else { "nights" }
  statement = schedule.statement(leaving)
  expect not statement.contains(" \n")

  agreed = schedule.contract
  var sections = statement.split_text("\n\n").list()
  expect sections.remove(0)
    == "Contract from {agreed.starts}, leaving on {leaving} after {held} {nights}"
  stays: Money = if held == 0 { 0 } else { read_stays(sections.remove(0), marina, quote) }
  perks: Money = if agreed.perks.is_empty() {
    0
  } else {
    read_perks(sections.remove(0), agreed, leaving)
  }

  read_totals(sections.remove(0), stays, perks, schedule, quote)

  can_be_waived = quote.leaving_fee > 0 or statement.contains("  not earned  ")
  next_change = agreed.changes.filter(listed => listed.on >= leaving).min_by(listed => listed.on)
  expect quote.later_changes_from == if can_be_waived { next_change?.on } else { none }

  var notes = ""
  if quote.missing_tariffs_from is some(night) {
    notes.add("Note: the refund could be larger if the nights from {night} had tariffs.\n")
  }

  if quote.later_changes_from is some(on) {
    notes.add("Note: changes listed from {on} on can alter the refund.\n")
  }

  expect sections == if notes.is_empty() { [] } else { [notes] }
}

test "a statement lists each held night once, and adds up" (marina: Marina, whens: [When; 4]) {
  schedule = marina.schedule()
  for when in whens { expect_to_add_up(marina, schedule, marina.date(when)) }

  // A perk's line changes on the days that it's used and earned, and a waiver comes just before.
  for perk in schedule.contract.perks {
    for day in [perk.used_on, perk.earned_on else perk.used_on] {
      expect_to_add_up(marina, schedule, day)
      expect_to_add_up(marina, schedule, day.plus_days(-1) else panic("it's in the calendar"))
    }
  }
}

test "a waiver's wording is true of the date that it names" (
  marina: Marina,
  waiting: WaitingPerk,
  next_price: Amount,
  next_earned: When?,
) {
  var agreed = marina.contract_with(waiting)
  earned_on = next_earned.map(when => marina.earned_on(when))
  agreed.perks.push(marina.perk("next", next_price, marina.night_during(waiting), earned_on))

  schedule = Schedule(agreed, marina.all_tariffs())
  for night in marina.nights_of(waiting) {
    expect_to_add_up(marina, schedule, night)
    expect_to_add_up(marina, schedule, night.plus_days(-1) else panic("it's in the calendar"))
  }
}

// Returns the date in a statement's note about missing tariffs, if it has one.
fn noted_night(statement: Str) -> Date? {
  (_, note) = statement.cut_text("\n\nNote: the refund could be larger if the nights from ")
  note.map(rest => date(rest.cut_text(" had tariffs.\n").0))
}

// Returns the tariffs with their seasons cut off before `night`.
fn ending_before(night: Date, tariffs: [Tariff]) -> List<Tariff> {
  eve = night.plus_days(-1) else panic("it's in the calendar")
  tariffs.filter(listed => listed.season.first_night < night).map(listed => {
    last_night = min(listed.season.last_night, eve)
    Tariff { ..listed, season: Season { ..listed.season, last_night } }
  })
}

// Drawn marinas seldom have a waiver to lose, so this ends their tariffs on a drawn night, and adds
// a perk that's earned on that night or later.
test "a refund has a note or a mark exactly when missing tariffs could raise it" (
  marina: Marina,
  waiting: WaitingPerk,
  given_when: When,
) {
  agreed = marina.contract_with(waiting)
  listed = ending_before(marina.night_during(waiting), marina.all_tariffs())
  schedule = Schedule(agreed, listed)

  // The last date that can be priced is that of the first night with no tariff.
  quotable = schedule.leaving_dates().filter(leaving => {
    _ = schedule.quote(leaving) catch :no_tariff(_) { return false }
    true
  })

  unpriced = quotable[quotable.size - 1]
  from_then = Season { first_night: unpriced, last_night: agreed.ends() }
  free = Schedule(agreed, listed + [Tariff { ..tariff(:nightly, 0), season: from_then }])

  // Any date that can be priced may be the one that's given. The others are compared with it.
  given = min(marina.night(given_when), unpriced)
  lines = rows(schedule.comparison(given, quotable))[1..]
  for index, leaving in quotable {
    could_be_larger = free.quote(leaving).refund > schedule.quote(leaving).refund
    expect noted_night(schedule.statement(leaving))
      == if could_be_larger { some(unpriced) } else { none }

    is_marked = could_be_larger and leaving != given
    expect lines[index][3..]
      == if is_marked { ["could be larger with tariffs from {unpriced}"] } else { [] }
  }
}

// A drawn change seldom alters a waiver, so this adds a move out of a berth that has a season of
// its own, while a perk is waiting to be earned.
test "changes from the leaving date on only alter a refund if its statement says so" (
  marina: Marina,
  waiting: WaitingPerk,
  season_price: Amount,
  length: Length,
) {
  var agreed = marina.contract_with(waiting)
  moved_on = marina.night_during(waiting)
  agreed.changes.retain(listed => listed.on != moved_on)
  agreed.changes.push(Change { on: moved_on, berth: "west", boat_length: Meters(length) })

  year = Season { first_night: agreed.starts, last_night: marina.day(365) }
  price = marina.money(season_price)
  in_east = Tariff { ..tariff(:seasonal, price), season: year, berths: ["east"] }
  schedule = Schedule(agreed, marina.all_tariffs() + [in_east])
  for leaving in [agreed.starts] + marina.nights_of(waiting) {
    statement = schedule.statement(leaving) catch :no_tariff(_) { continue }
    if statement.contains("\nNote: changes listed from ") { continue }

    changes = agreed.changes.filter(listed => listed.on < leaving)
    as_held = Schedule(Contract { ..agreed, changes }, schedule.tariffs)
    expect as_held.quote(leaving).refund == schedule.quote(leaving).refund
  }
}
