// Keeps track of the variables of LET and LAMBDA, as a formula is read from left to right.
import unicode

// A call that's open. `depth` counts its own bracket, and arguments count from 0.
data Call {
  is_let: Bool,
  depth: Int,
  argument: Int = 0,
  // Where arguments are separated by semicolons, a comma is a decimal point.
  separator: Text? = none,
  // Each variable, with the first argument that it's in force for.
  starts: Map<Text, Int> = Map(),
}

pub type Variables { depth: Int = 0, calls: List<Call> = [] }

pub fn Variables.new() -> Variables { Variables {} }

// Takes each token that's not a name or a reference. `function` is the one whose bracket is open.
pub fn Variables.follow(edit self, symbol: Str, function: Str) {
  match symbol {
    "(" | "\{" => {
      @depth += 1
      if symbol == "(" and function is "LET" | "LAMBDA" {
        @calls.push(Call { is_let: function == "LET", depth: @depth })
      }
    }
    ")" | "}" => {
      if @calls.last()?.depth == @depth { _ = @calls.pop() }
      @depth -= 1
    }
    "," | ";" => if edit @calls.last() is some(call) and call.depth == @depth {
      if call.separator is none { call.separator = symbol }
      if call.separator == symbol { call.argument += 1 }
    }
    else => {}
  }
}

// Takes each name, with the character after it. Returns whether it declares a variable, or uses
// one.
pub fn Variables.take_name(edit self, name: Str, next: Char?) -> Bool {
  if @calls.is_empty() { return false }

  // LAMBDA's optional parameters are declared in square brackets.
  key = unicode.fold_full(name.trim_prefix("[").trim_suffix("]"))
  if edit @calls.last() is some(call)
      and call.depth == @depth
      and next is some(',' | ';')
      and (not call.is_let or call.argument % 2 == 0) {
    // LET's next argument is the variable's own value.
    _ = call.starts.get_or_insert(key, call.argument + if call.is_let { 2 } else { 1 })
    return true
  }

  @calls.any(call => call.starts.get(key) is some(start) and start <= call.argument)
}
