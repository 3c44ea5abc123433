// Writes a quote out for the owner to read.

part of berth

// Returns the stays and the perks that are charged for, and how they lead to the refund.
pub fn Schedule.statement(self, leaving: Date) -> Text fails Refusal {
  claim never panics

  quote = @quote(leaving)
  held = quote.nights_held.with_noun("night", "nights")
  var sections: List<Text> = [
    "Contract from {@contract.starts}, leaving on {leaving} after {held}\n",
  ]
  if quote.nights_held > 0 { sections.push(@stay_table(quote.mix, quote.nights_held)) }
  if not @perks.is_empty() { sections.push(perk_table(@perks, leaving)) }
  sections.push(@total_table(quote))
  notes = notes_on(quote)
  if not notes.is_empty() { sections.push(notes) }
  sections.join("\n")
}

fn notes_on(quote: Quote) -> Text {
  var notes = ""
  if quote.missing_tariffs_from is some(date) {
    notes.add("Note: the refund could be larger if the nights from {date} had tariffs.\n")
  }

  if quote.later_changes_from is some(date) {
    notes.add("Note: changes listed from {date} on can alter the refund.\n")
  }

  notes
}

// Stays that follow each other share a line if they have one tariff and one charged length.
fn Schedule.stay_table(self, mix: Mix, held: Size) -> Text {
  proved require mix.stays.size <= 366 and pays_for(mix, held, @tariffs, @nights)

  var rows = List<List<Text>>()
  for run in @runs(mix, held) {
    tariff = @tariffs[run.tariff]
    cells: List<Text> = [
      tariff.name,
      "{@nights[run.from].date}",
      "{@nights[run.until - 1].date}",
      "{run.until - run.from}",
      "{run.count} x {amount(run.price)}",
      amount(run.charge),
    ]
    rows.push(cells + meter_cells(tariff.rate(), run.charged_length))
  }

  headings: List<Text> = ["Tariff", "First night", "Last night", "Nights", "Price", "Charge"]
  priced_table(headings, rows, [:left, :left, :left, :right, :right, :right])
}

// A flat price has no cell, not even an empty one, so that its line doesn't end in spaces.
fn meter_cells(rate: Rate, charged_length: Meters?) -> List<Text> {
  (:by_the_meter(meter), some(length)) = (rate, charged_length) else return []
  ["{length.text().with_commas()} m at {amount(meter.price_per_meter)}"]
}

// Adds the heading for `meter_cells`, if any row has one.
fn priced_table(
  take headings: List<Text>,
  rows: [List<Text>],
  alignments: [unicode.Align],
) -> Text {
  if rows.any(row => row.size > headings.size) { headings.push("By the meter") }
  unicode.format_table([headings] + rows, alignments)
}

fn perk_table(perks: [PricedPerk], leaving: Date) -> Text {
  var rows = List<List<Text>>()
  for priced in perks {
    perk = priced.perk
    (standing, charge): (Str, Money) = match perk.standing(leaving) {
      :unused => ("not used by then", 0)
      :earned => ("earned", 0)
      :owed => ("not earned", priced.price)
    }

    cells: List<Text> = [perk.name, "{perk.used_on}", standing, amount(charge)]
    rows.push(cells + meter_cells(perk.rate(), priced.charged_length))
  }

  priced_table(["Perk", "Used on", "Standing", "Charge"], rows, [:left, :left, :left, :right])
}

fn Schedule.total_table(self, quote: Quote) -> Text {
  proved require if quote.cap is some(cap) {
    @is_reason_to_waive(quote.nights_held, quote.retained, cap)
  }

  var rows: List<List<Text>> = [
    ["Stays", amount(quote.mix.cost)],
    ["Perks", amount(quote.perk_charges)],
  ]
  if @contract.leaving_fee_percent is some(percent) {
    left = quote.nights_left.with_noun("night", "nights")
    rows.push(["Leaving fee, {percent}% for {left} left", amount(quote.leaving_fee)])
  }

  if quote.cap is some(cap) {
    rows.push([@waiver_wording(quote, cap), "-{amount(quote.waived)}"])
  }

  rows.push(["Retained", amount(quote.retained)])
  rows.push(["Prepaid", amount(@contract.annual_price)])
  rows.push(["Refund", amount(quote.refund)])
  unicode.format_table(rows, [:left, :right])
}

fn Schedule.waiver_wording(self, quote: Quote, cap: Cap) -> Text {
  proved require @is_reason_to_waive(quote.nights_held, quote.retained, cap)

  // It says just that it matches a date exactly when that date has the same refund.
  claim if cap is :later_date(date) {
    (result == "Waived, to match leaving on {date}")
      == (@quote(date) returns other and other.refund == quote.refund)
  }

  match cap {
    :annual_price => "Waived, as above the annual price"
    :later_date(date) => {
      other = @quote(date) catch _ { panic("a waiver names a date that can be priced") }
      wording = "Waived, to match leaving on {date}"
      if other.refund == quote.refund { wording } else { "{wording} without later perks" }
    }
  }
}

fn amount(money: Money) -> Text { money.text().with_commas() }
