// Works out what a formula does with each of its references.
import ../pattern { Role, Token, unknown_range }
import ./brackets { Bracket, Brackets }

// Gives each operand its role, once the whole formula has been read.
pub fn assign(edit tokens: [Token], nesting: Brackets) {
  as_arguments = argument_roles(tokens, nesting)
  for at in 0..tokens.size {
    follows_at_sign = tokens.get(at - 1) is some(:plain("@"))
    if edit tokens[at] is :operand(operand) {
      // @B:B picks out the one cell that's level with the formula.
      operand.role = if follows_at_sign and operand.reference.is_range() {
        :indexed
      } else {
        as_arguments.get(at) else role_within(nesting.function_around(at))
      }
    }
  }
}

// The role of any reference in a function's brackets that has none as an argument.
table role_within(function: Str) -> Role {
  "LOOKUP" or "VLOOKUP" or "HLOOKUP" or "XLOOKUP" => :searched
  "MATCH" or "XMATCH" => :searched
  else                => :value
}

// Arguments count from 0. If LOOKUP has a third, that's its results, and the second is only keys.
table argument_role(function: Str, argument: Int, argument_count: Int) -> Role? {
  "ROW" or "ROWS" or "COLUMN" or "COLUMNS" | 0   | _ => :position
  "OFFSET" or "AREAS" or "SHEET" or "SHEETS" | 0 | _ => :position
  "ISREF" or "ISFORMULA" or "FORMULATEXT"  | 0   | _ => :position
  "CELL"                                   | 1   | _ => :position
  "INDEX" or "SINGLE"                      | 0   | _ => :indexed
  "VLOOKUP"                                | 1   | _ => :first_column
  "HLOOKUP"                                | 1   | _ => :first_row
  "LOOKUP"                                 | 1   | 2 => :longer_edge
  "LOOKUP"                                 | 1   | _ => :searched
  "LOOKUP" or "XLOOKUP"                    | 2   | _ => :indexed
  _                                        | _   | _ => none
}

// By its position, the role of each token that only names the cells of such an argument.
fn argument_roles(tokens: [Token], nesting: Brackets) -> Map<Int, Role> {
  var found = Map<Int, Role>()
  for call in nesting.all {
    if asks_cell_for_value(call, tokens) { continue }
    for argument, start in call.starts {
      role = argument_role(call.function, argument, call.starts.size) else continue
      end = start + bare_length(tokens[start..])

      // If a table has a calculated end, its other end may not be on the edge that's searched.
      is_edge_unknown = role is :first_column | :first_row | :longer_edge
        and tokens.get(end) is some(:untraced(colon))
        and colon == unknown_range
      for at in start..end {
        found[at] = if is_edge_unknown { :indexed } else { role }
      }
    }
  }

  found
}

// CELL is then like any other function.
fn asks_cell_for_value(call: Bracket, tokens: [Token]) -> Bool {
  call.function == "CELL"
    and tokens.get(call.starts[0]) is some(:plain(question))
    and question.upper_ascii() is `"CONTENTS"` | `"TYPE"`
}

// How many tokens at the start of an argument only name cells, as (A1:A9) does. There are none if
// the argument calculates with the cells, as A1:A9*2 does, since then it reads them all.
fn bare_length(argument: [Token]) -> Int {
  var depth = 0
  for at, token in argument {
    match token {
      :operand(_) => {}
      :plain("(") => depth += 1
      :plain(")") if depth > 0 => depth -= 1
      :plain(")" | "," | ";") => if depth == 0 { return at }
      :untraced(_) | :address(_) => return at
      :plain(_) => return 0
    }
  }

  0
}
