// What a catalog's text means, for the fast reader's claims to refer to.
import ./catalog
import ./pricing { Cost, Margin, Price, Rate }
import ./rates { Rates }

// Whether the cell spells this many units of the last of `places` decimal places.
pub spec fn spells(cell: [u8], places: Int, units: Int) -> Bool {
  any fraction in 0..=places { spells_with(cell, fraction, places, units) }
}

// The cell is all digits, but for a point before the last `fraction` of them.
pub spec fn spells_with(cell: [u8], fraction: Int, places: Int, units: Int) -> Bool {
  point = cell.size - fraction - 1
  if not (0 <= fraction <= places and point >= 0) { return false }
  digits = if fraction == 0 { cell } else { cell[..point] + cell[point + 1..] }
  (fraction == 0 or cell[point] == '.')
    and (every digit in digits { '0' <= digit <= '9' })
    and units == value_of_digits(digits, 10) * 10.power(places - fraction)
}

// A number that's spelled in any other way is whatever the plain reader makes of it.
pub spec fn is_cost(cell: [u8], cost: Cost) -> Bool {
  spells(cell, 4, cost.units) or (cell.utf8() is some(text) and catalog.read_cost(text) == cost)
}

pub spec fn is_price(cell: [u8], price: Price) -> Bool {
  spells(cell, 2, price.units) or (cell.utf8() is some(text) and catalog.read_price(text) == price)
}

pub spec fn is_margin(cell: [u8], margin: Margin) -> Bool {
  spells(cell, 2, margin.units)
    or (cell.utf8() is some(text) and catalog.read_margin(text) == margin)
}

pub spec fn is_rate(cell: [u8], rates: Rates, rate: Rate) -> Bool {
  rates.get(if cell.has('"') { cell.replace("\"\"", "\"") } else { cell }) == rate
}
