// Shorthand for the tests of every module.
import ./grid { Address, Area }

// A cell of the first sheet, such as "B2".
pub fn cell(text: Str) -> Address { grid.parse_address(0, text) else panic("not an address") }

// A rectangle of the first sheet, such as "B2:C9" or "B2".
pub fn area(text: Str) -> Area {
  (first, last) = text.cut(':')
  Area.between(cell(first), cell(last else first))
}
