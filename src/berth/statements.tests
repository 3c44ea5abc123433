import ./samples { contract, date, lift, tariff }

// A contract for 2026 at 1,000, with nights at 40 and weeks at 180.
fn with_perks(perks: [Perk]) -> Schedule {
  Schedule(Contract { ..contract("2026-01-01", 1000), perks }, [
    tariff(:nightly, 40),
    tariff(:weekly, 180),
  ])
}

test "a statement lists the stays, the perks and the totals" {
  perks: List<Perk> = [
    lift(150, "2026-01-02"),
    lift(20, "2026-01-03", "2026-01-10"),
    lift(70, "2026-03-01"),
  ]
  expect with_perks(perks).statement(date("2026-01-16")) == """
    Contract from 2026-01-01, leaving on 2026-01-16 after 15 nights

    Tariff   First night  Last night  Nights       Price  Charge
    weekly   2026-01-01   2026-01-14      14  2 x 180.00  360.00
    nightly  2026-01-15   2026-01-15       1   1 x 40.00   40.00

    Perk  Used on     Standing          Charge
    lift  2026-01-02  not earned        150.00
    lift  2026-01-03  earned              0.00
    lift  2026-03-01  not used by then    0.00

    Stays       400.00
    Perks       150.00
    Retained    550.00
    Prepaid   1,000.00
    Refund      450.00

    """
}

test "a statement leaves out the tables that would be empty" {
  expect with_perks([]).statement(date("2026-01-01")) == """
    Contract from 2026-01-01, leaving on 2026-01-01 after 0 nights

    Stays         0.00
    Perks         0.00
    Retained      0.00
    Prepaid   1,000.00
    Refund    1,000.00

    """
}

test "a statement says why a charge was waived" {
  late = with_perks([]).statement(date("2026-02-12"))
  expect late.contains("Waived, as above the annual price    -80.00\n")

  almost_earned = with_perks([lift(150, "2026-01-01", "2026-01-03")]).statement(date("2026-01-02"))
  expect almost_earned.contains("Waived, to match leaving on 2026-01-03   -110.00\n")
}

test "a name can't add a line to a statement" {
  forged = Perk { ..lift(1, "2026-01-01"), name: "lift\nRefund 9,999.00" }
  expect not with_perks([forged]).statement(date("2026-01-02")).contains("\nRefund 9")
}
