import random { Rng }
import unicode
import ../formula
import ../helpers { cell, outlined }
import ../listing

// Writes nested calls at random. `meanings` has what each word that it writes stands for: the cell
// of a defined name, or else the variable's own name.
data Nesting { rng: Rng, separator: Text, meanings: List<Text> = [] }

const defined: List<(Text, Text)> = [("TAX", "A1"), ("RATE", "A2"), ("NÉT", "A3")]

// Returns the word in capitals, and as it's written.
fn Nesting.word(edit self, hidden: [Text], is_declared: Bool) -> (Text, Text) {
  (name, place) = defined[@rng.below(defined.size)]
  @meanings.push(if is_declared or hidden.has(name) { name } else { place })
  (name, if @rng.below(2) == 0 { name } else { "{unicode.lower(name)} " })
}

fn Nesting.expression(edit self, hidden: [Text], depth: Int) -> Text {
  var inner = copy hidden, arguments = List<Text>()
  function = match @rng.below(if depth == 0 { 4 } else { 9 }) {
    0 => return ["\{1,2;3,4}", `"a,b;("`, if @separator == ";" { "0,5" } else { "0.5" }][@rng.below(
      3
    )]
    1..=3 => return @word(hidden, false).1
    4 => return @expression(hidden, depth - 1) + "+" + @expression(hidden, depth - 1)
    5 => "MAX"
    6 => ["LAMBDA", "_xlfn.LAMBDA"][@rng.below(2)]
    else => ["LET", "let ", "_xlfn.LET"][@rng.below(3)]
  }

  for _ in 0..1 + @rng.below(3) {
    if function == "MAX" {
      arguments.push(@expression(inner, depth - 1))
      continue
    }

    (name, written) = @word(inner, true)
    arguments.push(written)
    if not function.ends_with("LAMBDA") { arguments.push(@expression(inner, depth - 1)) }
    inner.push(name)
  }

  arguments.push(@expression(inner, depth - 1))
  "{function}({arguments.join(@separator)})"
}

fn meanings_in(source: Str) -> List<Text> {
  definitions = defined.map(((name, place)) => "name {name} ${place[..1]}${place[1..]}")
  var names = copy listing.parse(definitions.join("\n")).names
  formula.parse(source, edit names, cell("C2")).tokens.filter_map(token => match token {
    :operand(operand) => some(operand.reference.at(cell("C2")).a1())
    :untraced(name) => some(copy name)
    :plain(_) | :address(_) => none
  })
}

test "a word is a defined name just where no variable of that spelling is in force" (seed: u64) {
  var nesting = Nesting { rng: random.new(seed), separator: each(",", ";") }
  source = nesting.expression([], 3)
  expect meanings_in(source) == nesting.meanings
}

expect meanings_in("LAMBDA(x,[rate],x*rate)(Rate)") == ["X", "[RATE]", "X", "RATE", "A2"]

test "a decimal comma doesn't end an argument of a LET that has semicolons" {
  sheet = """
    name Tax $B$3
    name Rate $B$2
    B1 50000
    B2 20%
    B3 =LET(rate;0,5*Rate;tax;B1*rate;MAX(tax;0))
    """
  expect outlined([sheet]) == """
    6 references in 1 formula: 5 blocks, 0 odd cells, 0 circular references

    B1: input, 1 typed value
      50000

    B2: input, 1 typed value
      20%

    B3: final figure, 1 formula
      =LET(rate;0,5*Rate;tax;B1*rate;MAX(tax;0))
      one cell: B2
      one cell: B1
      unknown cells: RATE (B3)
      unknown cells: TAX (B3)

    RATE (B3): not in the listing, can't be traced

    TAX (B3): not in the listing, can't be traced

    """
}

test "a variable of LET hides a defined name, other than in its own value" {
  sheet: List<Text> = [
    "name Tax $B$3\nname Rate $B$2",
    "B1 50000\nB2 20%",
    "B3 =LET(tax,B1*B2,MAX(tax,0))",
    "D5 =LET(rate,Rate/2,B1*rate)",
  ]
  expect outlined(sheet) == """
    8 references in 2 formulas: 6 blocks, 0 odd cells, 0 circular references

    B1: input, 1 typed value
      50000

    B2: input, 1 typed value
      20%

    B3: final figure, 1 formula
      =LET(tax,B1*B2,MAX(tax,0))
      one cell: B1
      one cell: B2
      unknown cells: TAX (B3)

    D5: final figure, 1 formula
      =LET(rate,Rate/2,B1*rate)
      one cell: B2
      one cell: B1
      unknown cells: RATE (D5)

    TAX (B3): not in the listing, can't be traced

    RATE (D5): not in the listing, can't be traced

    """
}
