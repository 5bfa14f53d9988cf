// Reads a number as an accountant would type it, such as ($1,200.50), 1 200 € or 21%.
import unicode
import ./notation { digits }

// The number without its sign or its unit. A decimal comma is dropped like any other, so the size
// is only good for telling whether it's zero.
fn bare_number(source: Str) -> F64? {
  bare = unicode.trim_where(source, is_decoration)
  if not bare.bytes.any(byte => byte.is_digit()) { return none }

  spaced = bare.replace("\u{a0}", " ").replace("\u{202f}", " ").replace("'", " ").replace("’", " ")
  groups = spaced.split(' ').list()
  are_thousands = groups[1..].all(group => group.bytes.skip(0, digits) == 3)
  if groups[0].is_empty() or not are_thousands { return none }

  spaced.replace(" ", "").replace(",", "").to_float()
}

fn is_decoration(c: Char) -> Bool {
  c is '(' | ')' | '+' | '-' | '−' | '%' or c.is_space() or unicode.category(c) is :currency_symbol
}

pub fn is_amount(source: Str) -> Bool { bare_number(source) is not none }

pub fn is_zero(source: Str) -> Bool { bare_number(source) == 0.0 }
