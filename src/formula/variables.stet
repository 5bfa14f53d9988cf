// Keeps track of the variables of LET and LAMBDA, as a formula is read from left to right.
import unicode
import ./brackets { Bracket, Brackets }

// The variables that a LET or a LAMBDA has declared, each with the first argument that it's in
// force for. `bracket` is the number of the call's bracket, and arguments count from 0.
data Declarations { bracket: Int, starts: Map<Text, Int> = Map() }

// The innermost call comes last.
pub type Variables { by_call: List<Declarations> = [] }

pub fn Variables.new() -> Variables { Variables {} }

// Takes each name, with the character after it. Returns whether it declares a variable, or uses
// one.
pub fn Variables.take_name(edit self, name: Str, next: Char?, nesting: Brackets) -> Bool {
  while @by_call.last() is some(call) and not nesting.is_open(call.bracket) { _ = @by_call.pop() }

  bracket = nesting.innermost() else return false
  if next is some(',' | ';') and first_in_force(nesting.all[bracket]) is some(start) {
    @declare(name, bracket, start)
    return true
  }

  if @by_call.is_empty() { return false }
  key = key_of(name)
  @by_call.any(call => {
    call.starts.get(key) is some(start) and start <= nesting.all[call.bracket].like_separator_count
  })
}

// If the argument that's being read may declare a variable, the first one that it's in force for.
fn first_in_force(call: Bracket) -> Int? {
  if not call.is_round { return none }

  argument = call.like_separator_count
  match call.function {
    "LAMBDA" => argument + 1
    "LET" if argument % 2 == 0 => argument + 2  // The next argument is the variable's own value.
    else => none
  }
}

fn Variables.declare(edit self, name: Str, bracket: Int, start: Int) {
  if @by_call.last()?.bracket != bracket { @by_call.push(Declarations { bracket }) }
  _ = @by_call[@by_call.size - 1].starts.get_or_insert(key_of(name), start)
}

// LAMBDA's optional parameters are declared in square brackets.
fn key_of(name: Str) -> Text { unicode.fold_full(name.trim_prefix("[").trim_suffix("]")) }
