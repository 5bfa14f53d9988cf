// A formula's pattern, which is the part that its copies share. Nothing is calculated, so a list of
// tokens is enough, and there's no syntax tree.
import ./grid { Address, Area, Span }
import ./reference { Reference }
import ./sheets { Sheets }

const arithmetic = ascii_set("0123456789.+-*/^%()")

// What a formula does with a reference. ROWS and OFFSET only use its position, and INDEX or a
// lookup picks out one of its cells, so the formula isn't known to depend on any one of them.
// VLOOKUP and HLOOKUP search one edge of their table, and only pick from the rest. So does a
// two-argument LOOKUP, whose edge depends on the shape that the table has in each copy.
pub table Role | is_dependence: Bool | is_lookup: Bool {
  value        | true                | false
  searched     | true                | true
  first_column | true                | true
  first_row    | true                | true
  longer_edge  | true                | true
  indexed      | false               | true
  position     | false               | false
}

// `run` is the sheets of a run such as Jan:Mar!B2. Its token has the reference on the first of
// them, and stands for an operand on each.
pub data Operand { reference: Reference, role: Role = :value, run: Span? = none }

// Whether `operand` is this token's, or is one of those that its run stands for.
spec fn Operand.stands_for(self, operand: Operand) -> Bool {
  sheets = @run else return operand == self
  sheets.first <= operand.reference.sheet <= sheets.last
    and operand.reference.rows == @reference.rows
    and operand.reference.columns == @reference.columns
    and operand.role == @role
    and operand.run == @run
}

// The sheets that this token reads.
pub fn Operand.sheets(self) -> Span { @run else Span.between(@reference.sheet, @reference.sheet) }

pub fn Operand.on(self, sheet: Int) -> Operand {
  Operand { ..self, reference: Reference { ..@reference, sheet } }
}

// Whether a formula at `home` depends on `target` by this operand.
pub spec fn Operand.needs(self, home: Address, target: Address) -> Bool {
  in_first_column = @reference.columns.starts_from(home.column, target.column)
  in_first_row = @reference.rows.starts_from(home.row, target.row)
  @role.is_dependence and @reference.covers(home, target) and match @role {
    :first_column => in_first_column
    :first_row => in_first_row
    :longer_edge => if @reference.is_wide_at(home) { in_first_row } else { in_first_column }
    else => true
  }
}

pub fn Operand.needed(self, home: Address) -> Area? {
  claim every target: Address {
    @needs(home, target) == (result is some(area) and area.has(target))
  }

  if not @role.is_dependence { return none }
  whole = @reference.at(home)
  first_column = Area { ..whole, columns: whole.first().area().columns }
  first_row = Area { ..whole, rows: whole.first().area().rows }
  match @role {
    :first_column => first_column
    :first_row => first_row
    :longer_edge => if whole.is_wide() { first_row } else { first_column }
    else => whole
  }
}

// `untraced` refers to cells that the listing can't identify, as an undefined name, #REF! and
// INDIRECT do. An `address` follows untraced sheets, as B2 does in #REF!B2, and changes when
// it's copied. `plain` is a number, a string, a function, an operator or a bracket.
pub type Token = plain(Text) | operand(Operand) | untraced(Text) | address(Reference)

// The untraced token for a range that has a calculated end, as in A1:INDEX(A:A,9).
pub const unknown_range = ":"

pub data Pattern { tokens: List<Token> }

// Whether it has the token. A run counts as an operand on each of its sheets, and on no other.
pub spec fn Pattern.mentions(self, token: Token) -> Bool {
  :operand(operand) = token else return @tokens.has(token)
  any own in @tokens { own is :operand(written) and written.stands_for(operand) }
}

// Nothing is known of another workbook's cells unless their sheet is listed. So a reference to
// them gets the tokens of a run that can't be traced.
pub fn Pattern.without_unknown_sheets(self, known: Sheets) -> Pattern {
  var tokens = List<Token>()
  for token in @tokens {
    if token is :operand(Operand { reference, run: none, .. })
        and known.unknown_title(reference.sheet) is some(title) {
      tokens.append([:untraced(title), :address(reference)])
    } else {
      tokens.push(token)
    }
  }

  Pattern { tokens }
}

// A run gives one for each of its sheets, in their order.
pub fn Pattern.operands(self) -> List<Operand> {
  claim every operand: Operand { result.has(operand) == @mentions(:operand(operand)) }

  var found = List<Operand>()
  for token in @tokens {
    if token is :operand(written) { written.add_each_sheet(edit found) }
  }

  found
}

fn Operand.add_each_sheet(self, edit found: List<Operand>) {
  claim every operand: Operand {
    found.has(operand) == ((old found).has(operand) or @stands_for(operand))
  }

  sheets = @sheets()
  for sheet in sheets.first..sheets.last + 1 {
    invariant every operand: Operand {
      found.has(operand)
        == ((old found).has(operand) or (@stands_for(operand) and operand.reference.sheet < sheet))
    }

    found.push(@on(sheet))
  }
}

// How many references are written, traced or not. A run is one.
pub fn Pattern.reference_count(self) -> Int {
  @tokens.count(token => token is :operand(_) | :untraced(_))
}

// A reference that's repeated is returned once.
pub fn Pattern.references(self) -> List<Reference> {
  Set.of(@operands().map(operand => operand.reference)).keys()
}

// The references that a lookup takes.
pub fn Pattern.looked_up(self) -> Set<Reference> {
  Set.of(@operands().filter(operand => operand.role.is_lookup).map(operand => operand.reference))
}

pub fn Pattern.untraced(self) -> List<Text> {
  claim every name: Text { result.has(name) == @tokens.has(:untraced(name)) }

  @tokens.filter_map(token => if token is :untraced(name) { some(copy name) } else { none })
}

// Whether it has nothing but numbers, operators and brackets.
pub fn Pattern.is_arithmetic(self) -> Bool {
  @tokens.all(
    token => token is :plain(text) and text.get(0) is some(first) and arithmetic.has(first)
  )
}

// The formula that a copy at `home` has.
pub fn Pattern.formula_at(self, home: Address, known: Sheets) -> Text {
  var formula = "="
  for token in @tokens {
    match token {
      :plain(text) | :untraced(text) => formula.add(text)
      :address(reference) => formula.add(reference.a1(home))
      :operand(Operand { reference, run, .. }) => {
        if run is some(sheets) {
          formula.add(known.run_prefix(sheets))
        } else if reference.sheet != home.sheet {
          formula.add(known.prefix(reference.sheet))
        }

        formula.add(reference.a1(home))
      }
    }
  }

  formula
}
