// Reads a formula's tokens, other than its references in A1 notation.
import scan { Scanner }
import unicode
import ../notation { digits, is_word_char }
import ../pattern { Token, unknown_range }
import ./syntax { Problem, operators }

const other_symbols = ascii_set("%()\{}")
const spaces_and_openers = ascii_set(" \t\r\n\"'[")

// Drops the spaces that would split a reference or a call, as in Rates! A1 : A3 or LOG10 (2). Those
// in quotes and in square brackets are part of a string or a name.
pub fn close_up(source: Str) -> Text {
  var input = scan.new(source), tight = ""
  loop {
    tight.add(input.eat_until_one_of(spaces_and_openers))
    start = input.offset()
    match input.peek() {
      none => return tight
      some('"') => _ = notation.read_quoted(edit input, "\"") else fail Problem.unclosed_quote
      some('\'') => _ = notation.read_quoted(edit input, "'") else fail Problem.unclosed_quote
      some('[') => skip_square_brackets(edit input)
      some(_) => {
        next = input.skip_to_token()
        if next is some(':' | '!' | '(') or tight.bytes.last() is some(':' | '!') { continue }
      }
    }

    tight.add(input.text_since(start))
  }
}

// Reads any token but a reference in A1 notation.
pub fn read_token(edit input: Scanner) -> Token {
  start = input.offset()
  next = input.peek() else fail Problem.unfinished
  if next == '"' {
    _ = notation.read_quoted(edit input, "\"") else fail Problem.unclosed_quote
    return :plain(input.text_since(start))
  }

  if next == '#' { return read_error_value(edit input) }
  if next is '0'..='9' | '.' { return :plain(read_number(edit input)) }
  if is_word_char(next) or next is '\'' | '[' { return read_name(edit input) }

  if input.eat(":") { return :untraced(unknown_range) }

  symbol = input.rest[0]
  if not operators.has(symbol) and not other_symbols.has(symbol) { fail Problem.stray_character }
  _ = input.next()
  :plain(input.text_since(start))
}

fn read_number(edit input: Scanner) -> Text {
  start = input.offset()
  input.skip_while(digits)
  if input.eat(".") { input.skip_while(digits) }
  if input.eat("e") or input.eat("E") {
    _ = input.eat("+") or input.eat("-")
    input.skip_while(digits)
  }

  input.text_since(start).upper_ascii()
}

// #REF! is what's left of a reference to deleted cells, and #REF!B2 of one to a deleted sheet.
fn read_error_value(edit input: Scanner) -> Token {
  for value in ["#N/A", "#DIV/0!", "#VALUE!", "#NAME?", "#NUM!", "#NULL!"] {
    if input.rest.first_bytes(value.size).equals_no_case_ascii(value) {
      for _ in 0..value.size { _ = input.next() }
      return :plain(value)
    }
  }

  start = input.offset()
  _ = input.eat("#")
  _ = input.eat_chars_while(is_word_char)
  if input.eat("!") { skip_name_on_sheet(edit input) }
  :untraced(input.text_since(start).upper_ascii())
}

// Skips what follows the sheet in Old!Rate or Old!#REF!. An address is left for a token of its own.
fn skip_name_on_sheet(edit input: Scanner) {
  if notation.starts_address(input) { return }
  _ = input.eat_chars_while(c => is_word_char(c) or c is '#' | '!')
}

// Reads a function, a name, a table's column such as Assets[Cost], or a run that can't be traced.
fn read_name(edit input: Scanner) -> Token {
  start = input.offset()
  if notation.starts_run_of_sheets(input) { _ = input.eat_until('!') }
  _ = notation.read_quoted(edit input, "'") else fail Problem.unclosed_quote
  _ = input.eat_chars_while(is_word_char)
  if input.peek() == '[' {
    skip_square_brackets(edit input)
    _ = input.eat_chars_while(is_word_char)
  }

  if input.eat("!") { skip_name_on_sheet(edit input) }

  // A saved workbook has this prefix on the newer functions.
  name = unicode.upper(input.text_since(start)).trim_prefix("_XLFN.")
  is_function = input.skip_to_token() == '('
  is_plain = if is_function { name is not "INDIRECT" | "OFFSET" } else { name is "TRUE" | "FALSE" }
  if is_plain { :plain(name) } else { :untraced(name) }
}

fn skip_square_brackets(edit input: Scanner) {
  var depth = 0
  loop {
    c = input.next() else fail Problem.unbalanced
    if c == '[' { depth += 1 }
    if c == ']' { depth -= 1 }
    if depth == 0 { return }
  }
}
