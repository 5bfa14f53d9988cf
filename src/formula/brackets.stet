// Follows a formula's brackets as it's read from left to right, for both its variables and the
// roles of its references.
//
// Braces hold an array, as in {1,2;3,4}. They keep its commas and semicolons from dividing the call
// around it, but they aren't a call, and aren't checked. Only round brackets have to match.
import ../pattern { Token }
import ./syntax { Problem }

// An opening bracket or brace, and what has been read inside it so far.
pub data Bracket {
  // The token before it, which is a function's name if it has one.
  function: Text,
  is_round: Bool,
  // The token that each argument starts at. Every comma and semicolon starts one, since a decimal
  // comma, as in ROUND(0,5;1), can't in general be told from a separator.
  starts: List<Int>,
  // The first comma or semicolon, and how many like it there are. In LET and LAMBDA it follows a
  // name, so it's a real separator, and this is the true count of the arguments that have ended.
  first_separator: Text? = none,
  like_separator_count: Int = 0,
}

// The numbers are indexes into `all`.
pub type Brackets {
  pub readonly all: List<Bracket> = [],
  // Either sort of closer ends the arguments of the last of these.
  open: List<Int> = [],
  // A round bracket is only matched by another, whatever stray braces are between them.
  unmatched: List<Int> = [],
  // For each token, the last round bracket that was unmatched when it was read.
  around: List<Int?> = [],
}

pub fn Brackets.new() -> Brackets { Brackets {} }

// Takes in the last of the tokens. That may have replaced some, as a range does its two ends.
pub fn Brackets.follow(edit self, tokens: [Token]) {
  at = tokens.size - 1
  @around.truncate(at)
  @around.push(@unmatched.last())

  :plain(symbol) = tokens[at] else return
  match symbol {
    "(" | "\{" => {
      is_round = symbol == "("
      if is_round { @unmatched.push(@all.size) }
      @open.push(@all.size)
      function = if tokens.get(at - 1) is some(:plain(name) | :untraced(name)) { name } else { "" }
      @all.push(Bracket { function, is_round, starts: [at + 1] })
    }
    ")" | "}" => {
      if symbol == ")" { _ = @unmatched.pop() else fail Problem.unbalanced }
      _ = @open.pop()
    }
    "," | ";" => if @open.last() is some(number) { @all[number].separate(symbol, at) }
    else => {}
  }
}

fn Bracket.separate(edit self, symbol: Str, at: Int) {
  @starts.push(at + 1)
  if @first_separator is none { @first_separator = symbol }
  if @first_separator == symbol { @like_separator_count += 1 }
}

pub fn Brackets.are_matched(self) -> Bool { @unmatched.is_empty() }

// The bracket or brace whose arguments are being read.
pub fn Brackets.innermost(self) -> Int? { @open.last() }

pub fn Brackets.is_open(self, number: Int) -> Bool {
  @open.get(@open.partition_point(other => other < number)) == number
}

// The function whose round brackets are the nearest around a token, or else nothing.
pub fn Brackets.function_around(self, at: Int) -> Str {
  if @around[at] is some(number) { @all[number].function } else { "" }
}
