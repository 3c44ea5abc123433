// Reads printed tables back, as an owner would. It calls none of the code that writes them.

import ./berth { Money }

// Returns the cells of each line. They're at least two spaces apart, so an empty one is left out.
pub fn rows(printed: Str) -> List<List<Text>> {
  printed.lines().map(line => {
    var cells = List<Text>()
    for cell in line.split_text("  ") {
      if not cell.is_blank() { cells.push(cell.trim()) }
    }

    cells
  })
}

// Reads an amount such as 1,380.00, and insists on its commas and its two decimal places.
pub fn money(cell: Str) -> Money {
  (whole, some(cents)) = cell.cut('.') else panic("an amount has a point")
  groups = whole.split(',').list()
  expect cents.size == 2 and 1 <= groups[0].size <= 3 and groups[1..].all(group => group.size == 3)
  digits = whole.replace(",", "") + cents
  Money.units(Int(digits.to_u64() else panic("an amount has only digits")))
}

// Reads a difference, which has a sign unless it's zero.
pub fn signed_money(cell: Str) -> Money {
  if cell == "0.00" { return 0 }
  size = money(cell[1..])
  expect size > 0 and cell[0] is '+' | '-'
  if cell[0] == '+' { size } else { -size }
}
