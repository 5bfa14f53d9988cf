// Reads a formula, and reduces it to its pattern.
import scan { Scanner }
import ./formula/brackets { Brackets }
import ./formula/roles
import ./formula/syntax { Problem }
import ./formula/tokenizer
import ./formula/variables { Variables }
import ./grid { Address }
import ./notation
import ./pattern { Operand, Pattern, Token, unknown_range }
import ./scope { Scope }

pub fn parse(source: Str, edit names: Scope, home: Address) -> Pattern {
  tight = tokenizer.close_up(source)
  var input = scan.new(tight), tokens = List<Token>(), nesting = Brackets(), bound = Variables()
  while input.skip_to_token() is not none {
    if notation.read_reference(edit input, edit names.sheets, home) is some(reference) {
      if tokens.last() is some(:untraced(sheets)) and sheets.ends_with("!") {
        tokens.push(:address(reference))
      } else {
        add_operand(edit tokens, Operand { reference })
      }
    } else if notation.read_run(edit input, names.sheets, home) is some((run, reference)) {
      add_operand(edit tokens, Operand { reference, run })
    } else {
      match take read_other(edit input, names, edit bound, nesting) {
        :operand(operand) => add_operand(edit tokens, operand)
        token => tokens.push(token)
      }
    }

    nesting.follow(tokens)
  }

  if not nesting.are_matched() { fail Problem.unbalanced }
  syntax.check_operators(tokens)
  roles.assign(edit tokens, nesting)
  Pattern { tokens }
}

// Reads a token that isn't in A1 notation. A defined name is an operand, unless a variable hides
// it.
fn read_other(
  edit input: Scanner,
  names: Scope,
  edit bound: Variables,
  nesting: Brackets,
) -> Token {
  start = input.offset()
  token = tokenizer.read_token(edit input)
  if token is not :untraced(_) or input.peek() == '(' { return token }

  // A name is looked up as it's written, since some letters don't come back from upper case.
  written = input.text_since(start).trim_end()
  if bound.take_name(written, input.peek(), nesting) { return token }
  if names.lookup(written) is some(reference) { :operand(Operand { reference }) } else { token }
}

// A colon between two references makes them one range, as in First:Last or A1:A2:A3.
fn add_operand(edit tokens: List<Token>, operand: Operand) {
  if tokens is [.., :operand(first), :untraced(colon)]
      and colon == unknown_range
      and first.run == operand.run
      and first.reference.joined(operand.reference) is some(reference) {
    _ = tokens.pop()
    tokens[tokens.size - 1] = :operand(Operand { ..first, reference })
  } else {
    tokens.push(:operand(operand))
  }
}
