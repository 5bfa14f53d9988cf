// Reads a formula, and reduces it to its pattern.
import scan { Scanner }
import unicode
import ./grid { Address }
import ./notation { digits, is_word_char }
import ./pattern { Operand, Pattern, Role, Token, unknown_range }
import ./scope { Scope }
import ./variables { Variables }

const operators = ascii_set("+-*/^&=<>,;:@")
const other_symbols = ascii_set("%()\{}")
const spaces_and_openers = ascii_set(" \t\r\n\"'[")

pub table Problem | message: Str {
  unfinished      | "the formula is unfinished"
  unclosed_quote  | "a quote isn't closed"
  unbalanced      | "the brackets don't match"
  intersection    | "two references need an operator or a comma between them"
  stray_character | "the formula has a character that doesn't belong there"
}

pub fn parse(source: Str, edit names: Scope, home: Address) -> Pattern {
  tight = close_up(source)
  var input = scan.new(tight), tokens = List<Token>()
  var calls = List<Text>()  // The token before each bracket that's open.
  var bound = Variables()
  while input.skip_to_token() is not none {
    if notation.read_reference(edit input, edit names, home) is some(reference) {
      if tokens.last() is some(:untraced(sheets)) and sheets.ends_with("!") {
        tokens.push(:address(reference))
      } else {
        add_operand(edit tokens, Operand { reference, role: role_within(calls.last() else "") })
      }

      continue
    }

    if notation.read_run(edit input, names, home) is some((run, reference)) {
      add_operand(edit tokens, Operand { reference, role: role_within(calls.last() else ""), run })
      continue
    }

    start = input.offset()
    token = read_token(edit input)
    match token {
      :plain("(") =>
        calls.push(if tokens.last() is some(:plain(name) | :untraced(name)) { name } else { "" })
      :plain(")") => _ = calls.pop() else fail Problem.unbalanced
      else => {}
    }

    if token is :plain(symbol) { bound.follow(symbol, calls.last() else "") }

    // A name is looked up as it's written, since some letters don't come back from upper case.
    written = input.text_since(start).trim_end()
    is_name = token is :untraced(_) and input.peek() != '('
    is_variable = is_name and bound.take_name(written, input.peek())
    if is_name and not is_variable and names.lookup(written) is some(reference) {
      add_operand(edit tokens, Operand { reference, role: role_within(calls.last() else "") })
    } else {
      tokens.push(token)
    }
  }

  if not calls.is_empty() { fail Problem.unbalanced }
  check_operators(tokens)
  mark_arguments(edit tokens)
  mark_own_rows(edit tokens)
  Pattern { tokens }
}

// A colon between two references makes them one range, as in First:Last or A1:A2:A3.
fn add_operand(edit tokens: List<Token>, operand: Operand) {
  if tokens is [.., :operand(first), :untraced(colon)]
      and colon == unknown_range
      and first.run == operand.run
      and first.reference.joined(operand.reference) is some(reference) {
    _ = tokens.pop()
    tokens[tokens.size - 1] = :operand(Operand { ..first, reference })
  } else {
    tokens.push(:operand(operand))
  }
}

// Drops the spaces that would split a reference or a call, as in Rates! A1 : A3 or LOG10 (2). Those
// in quotes and in square brackets are part of a string or a name.
pub fn close_up(source: Str) -> Text {
  var input = scan.new(source), tight = ""
  loop {
    tight.add(input.eat_until_one_of(spaces_and_openers))
    start = input.offset()
    match input.peek() {
      none => return tight
      some('"') => _ = notation.read_quoted(edit input, "\"") else fail Problem.unclosed_quote
      some('\'') => _ = notation.read_quoted(edit input, "'") else fail Problem.unclosed_quote
      some('[') => skip_square_brackets(edit input)
      some(_) => {
        next = input.skip_to_token()
        if next is some(':' | '!' | '(') or tight.bytes.last() is some(':' | '!') { continue }
      }
    }

    tight.add(input.text_since(start))
  }
}

fn check_operators(tokens: [Token]) {
  last = tokens.last() else fail Problem.unfinished
  if last is :plain(text) | :untraced(text) and text.size == 1 and operators.has(text[0]) {
    fail Problem.unfinished
  }

  // B:B 1:1 means just B1. Read as two ranges, it could make a sound formula look circular.
  has_lambda = tokens.any(token => token is :plain(name) and name.ends_with("LAMBDA"))
  for i in 1..tokens.size {
    is_intersection = match (tokens[i - 1], tokens[i]) {
      (:plain(")"), :plain("(")) => not has_lambda  // LAMBDA(x,x+1)(A1) is a call.
      (:operand(_) | :address(_), :plain("(")) => true
      (:operand(_) | :address(_) | :plain(")"), next) => next is :operand(_) or is_word(next)
      (before, :operand(_)) => is_word(before)
      else => false
    }

    if is_intersection { fail Problem.intersection }
  }
}

// Whether it's a function or a name, either of which may stand for cells.
fn is_word(token: Token) -> Bool {
  token is :plain(text) | :untraced(text)
    and text.get(0) is some('A'..='Z' | '_' | '\\' | '\'' | '[' | 128..=255)
}

table role_within(function: Str) -> Role {
  "LOOKUP" or "VLOOKUP" or "HLOOKUP" or "XLOOKUP" => :searched
  "MATCH" or "XMATCH" => :searched
  else                => :value
}

// Arguments count from 0.
table argument_role(function: Str, argument: Int) -> Role? {
  "ROW" or "ROWS" or "COLUMN" or "COLUMNS" | 0   => :position
  "OFFSET" or "AREAS" or "SHEET" or "SHEETS" | 0 => :position
  "ISREF" or "ISFORMULA" or "FORMULATEXT"  | 0   => :position
  "CELL"                                   | 1   => :position
  "INDEX" or "SINGLE"                      | 0   => :indexed
  "VLOOKUP"                                | 1   => :first_column
  "HLOOKUP"                                | 1   => :first_row
  "LOOKUP"                                 | 1   => :longer_edge
  "LOOKUP" or "XLOOKUP"                    | 2   => :indexed
  _                                        | _   => none
}

// A bracket that's open, and the token that each of its arguments so far starts at.
data OpenCall { function: Text, starts: List<Int> }

fn mark_arguments(edit tokens: [Token]) {
  var calls = List<OpenCall>()
  for at in 0..tokens.size {
    match tokens[at] {
      :plain("(" | "\{") =>
        calls.push(OpenCall { function: function_before(tokens, at), starts: [at + 1] })
      :plain("," | ";") => if edit calls.last() is some(call) { call.starts.push(at + 1) }
      :plain(")" | "}") => {
        _ = calls.pop()
        continue
      }
      else => continue
    }

    call = calls.last() else continue
    role = argument_role(call.function, call.starts.size - 1) else continue
    mark_argument(edit tokens[at + 1..], role)

    // LOOKUP's results are given separately, so what came before them was only its keys.
    if call.function == "LOOKUP" and call.starts is [_, keys, _] {
      mark_argument(edit tokens[keys..], :searched)
    }
  }
}

fn mark_argument(edit argument: [Token], role: Role) {
  length = bare_length(argument)

  // If a table has a calculated end, its other end may not be on the edge that's searched.
  is_edge_unknown = role is :first_column | :first_row | :longer_edge
    and argument.get(length) is some(:untraced(colon))
    and colon == unknown_range
  for edit token in argument[..length] {
    if edit token is :operand(operand) {
      operand.role = if is_edge_unknown { :indexed } else { role }
    }
  }
}

// CELL is left out when it's asked about the cell's value, since then it's like any other function.
fn function_before(tokens: [Token], bracket: Int) -> Text {
  some(:plain(name) | :untraced(name)) = tokens.get(bracket - 1) else return ""
  asks_for_value = tokens.get(bracket + 1) is some(:plain(question))
    and question.upper_ascii() is `"CONTENTS"` | `"TYPE"`
  if name == "CELL" and asks_for_value { "" } else { name }
}

// @B:B picks out the one cell that's level with the formula.
fn mark_own_rows(edit tokens: [Token]) {
  for at in 1..tokens.size {
    if tokens[at - 1] is not :plain("@") { continue }
    if edit tokens[at] is :operand(operand) and operand.reference.is_range() {
      operand.role = :indexed
    }
  }
}

// How many tokens at the start of an argument only name cells, as (A1:A9) does. There are none if
// the argument calculates with the cells, as A1:A9*2 does, since then it reads them all.
fn bare_length(argument: [Token]) -> Int {
  var depth = 0
  for at, token in argument {
    match token {
      :operand(_) => {}
      :plain("(") => depth += 1
      :plain(")") if depth > 0 => depth -= 1
      :plain(")" | "," | ";") => if depth == 0 { return at }
      :untraced(_) | :address(_) => return at
      :plain(_) => return 0
    }
  }

  0
}

// Reads any token but a reference in A1 notation.
fn read_token(edit input: Scanner) -> Token {
  start = input.offset()
  next = input.peek() else fail Problem.unfinished
  if next == '"' {
    _ = notation.read_quoted(edit input, "\"") else fail Problem.unclosed_quote
    return :plain(input.text_since(start))
  }

  if next == '#' { return read_error_value(edit input) }
  if next is '0'..='9' | '.' { return :plain(read_number(edit input)) }
  if is_word_char(next) or next is '\'' | '[' { return read_name(edit input) }

  if input.eat(":") { return :untraced(unknown_range) }

  symbol = input.rest[0]
  if not operators.has(symbol) and not other_symbols.has(symbol) { fail Problem.stray_character }
  _ = input.next()
  :plain(input.text_since(start))
}

fn read_number(edit input: Scanner) -> Text {
  start = input.offset()
  input.skip_while(digits)
  if input.eat(".") { input.skip_while(digits) }
  if input.eat("e") or input.eat("E") {
    _ = input.eat("+") or input.eat("-")
    input.skip_while(digits)
  }

  input.text_since(start).upper_ascii()
}

// #REF! is what's left of a reference to deleted cells, and #REF!B2 of one to a deleted sheet.
fn read_error_value(edit input: Scanner) -> Token {
  for value in ["#N/A", "#DIV/0!", "#VALUE!", "#NAME?", "#NUM!", "#NULL!"] {
    if input.rest.first_bytes(value.size).equals_no_case_ascii(value) {
      for _ in 0..value.size { _ = input.next() }
      return :plain(value)
    }
  }

  start = input.offset()
  _ = input.eat("#")
  _ = input.eat_chars_while(is_word_char)
  if input.eat("!") { skip_name_on_sheet(edit input) }
  :untraced(input.text_since(start).upper_ascii())
}

// Skips what follows the sheet in Old!Rate or Old!#REF!. An address is left for a token of its own.
fn skip_name_on_sheet(edit input: Scanner) {
  if notation.starts_address(input) { return }
  _ = input.eat_chars_while(c => is_word_char(c) or c is '#' | '!')
}

// Reads a function, a name, a table's column such as Assets[Cost], or a run that can't be traced.
fn read_name(edit input: Scanner) -> Token {
  start = input.offset()
  if notation.starts_run_of_sheets(input) { _ = input.eat_until('!') }
  _ = notation.read_quoted(edit input, "'") else fail Problem.unclosed_quote
  _ = input.eat_chars_while(is_word_char)
  if input.peek() == '[' {
    skip_square_brackets(edit input)
    _ = input.eat_chars_while(is_word_char)
  }

  if input.eat("!") { skip_name_on_sheet(edit input) }

  // A saved workbook has this prefix on the newer functions.
  name = unicode.upper(input.text_since(start)).trim_prefix("_XLFN.")
  is_function = input.skip_to_token() == '('
  is_plain = if is_function { name is not "INDIRECT" | "OFFSET" } else { name is "TRUE" | "FALSE" }
  if is_plain { :plain(name) } else { :untraced(name) }
}

fn skip_square_brackets(edit input: Scanner) {
  var depth = 0
  loop {
    c = input.next() else fail Problem.unbalanced
    if c == '[' { depth += 1 }
    if c == ']' { depth -= 1 }
    if depth == 0 { return }
  }
}
