// The mistakes that a formula is refused for. Its grammar isn't otherwise checked.
import ../pattern { Token }

pub const operators = ascii_set("+-*/^&=<>,;:@")

pub table Problem | message: Str {
  unfinished      | "the formula is unfinished"
  unclosed_quote  | "a quote isn't closed"
  unbalanced      | "the brackets don't match"
  intersection    | "two references need an operator or a comma between them"
  stray_character | "the formula has a character that doesn't belong there"
}

pub fn check_operators(tokens: [Token]) {
  last = tokens.last() else fail Problem.unfinished
  if last is :plain(text) | :untraced(text) and text.size == 1 and operators.has(text[0]) {
    fail Problem.unfinished
  }

  // B:B 1:1 means just B1. Read as two ranges, it could make a sound formula look circular.
  has_lambda = tokens.any(token => token is :plain(name) and name.ends_with("LAMBDA"))
  for i in 1..tokens.size {
    is_intersection = match (tokens[i - 1], tokens[i]) {
      (:plain(")"), :plain("(")) => not has_lambda  // LAMBDA(x,x+1)(A1) is a call.
      (:operand(_) | :address(_), :plain("(")) => true
      (:operand(_) | :address(_) | :plain(")"), next) => next is :operand(_) or is_word(next)
      (before, :operand(_)) => is_word(before)
      else => false
    }

    if is_intersection { fail Problem.intersection }
  }
}

// Whether it's a function or a name, either of which may stand for cells.
fn is_word(token: Token) -> Bool {
  token is :plain(text) | :untraced(text)
    and text.get(0) is some('A'..='Z' | '_' | '\\' | '\'' | '[' | 128..=255)
}
