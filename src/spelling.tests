// Writes a model as a listing. Each cell is spelled afresh, in any of the ways that mean the same.
import random { Rng }
import unicode
import ./grid { Address }
import ./model { Call, Ends, Model, Part, Range, Term }

const sheet_choices: List<Text> = [
  "Tab", "Q1", "2026", "Année", "Bob's K-1 (old)", "Yes! B2", " Jan ",
]

const alphabet = "ABCDEFGHIJKLMNOPQRSTUVWXYZ"

// `definitions` are the lines for the names that have been used. `variant` picks one of a call's
// templates for the whole workbook, so that copies stay copies.
data Writer { rng: Rng, variant: Size, sheet_names: List<Text>, definitions: List<Text> = [] }

pub fn listing_of(sample: Model, seed: u64) -> Text {
  var rng = random.stream(seed, 1)
  sheet_names = rng.sample(sheet_choices, sample.sheet_count())
  var writer = Writer { variant: rng.below(12), sheet_names, rng }

  // With a `sheets` line, the listing may start its sheets in any order, or not at all.
  var started = List.filled_by(sheet_names.size, sheet => Int(sheet))
  if sample.has_line {
    started = writer.rng.sample(started, 1 + writer.rng.below(started.size))
  }

  var lines = started.map(sheet => "[{sheet_names[sheet]}]")
  var sheet = started[started.size - 1], cells = sample.entries.keys()
  writer.rng.shuffle(edit cells)
  for at in cells {
    if writer.flip() {
      sheet = at.sheet
      lines.push("[{writer.any_case(writer.sheet_names[sheet])}]")
    }

    prefix = if at.sheet == sheet and writer.flip() { "" } else { "{writer.sheet(at.sheet)}!" }
    content = match sample.entries.get(at) {
      some(:number) if sample.has_copies_around(at, 1) => writer.one_of(["12", "-", `"12"`])
      some(:heading) if sample.has_copies_around(at, 12) =>
        writer.one_of(["Heading", "--", `"=A1"`])
      some(:number) => writer.one_of(["12", "1,200.50", "($3)", "6%", "2026-04-15"])
      some(:heading) =>
        writer.one_of(["Heading", "Line 7", "-", `"12"`, `"=A1"`, `"{=A1}"`, "\{Note}"])
      else => {
        formula = "={sample.terms(at).map(term => writer.term(term, at)).join("+")}"
        writer.one_of([formula, formula, "\{{formula}}"])
      }
    }

    lines.push("{prefix}{writer.any_case(letters(at.column))}{at.row} {content}")
  }

  lines.extend(writer.definitions)
  if sample.has_line {
    tabs = List.filled_by(sheet_names.size, tab => writer.sheet(tab))
    lines.insert(writer.rng.below(lines.size + 1), "sheets {tabs.join(" ")}")
  }

  lines.join(writer.one_of(["\n", "\r\n", "\r"]))
}

fn letters(column: Int) -> Text {
  var text = "", rest = column
  while rest > 0 {
    text.insert(0, alphabet[(rest - 1) % 26..][..1])
    rest = (rest - 1) / 26
  }

  text
}

fn Writer.flip(edit self) -> Bool { @rng.below(2) == 0 }

fn Writer.one_of(edit self, choices: [Str]) -> Text { choices[@rng.below(choices.size)] }

fn Writer.any_case(edit self, text: Str) -> Text {
  if @flip() { unicode.lower(text) } else { unicode.upper(text) }
}

// Each word may be in either case, and have a space on either side.
fn Writer.spaced(edit self, words: [Text]) -> Text {
  words
    .map(word => @one_of(["", "", " ", "\t "]) + @any_case(word) + @one_of(["", "", " "]))
    .join("")
}

fn Writer.sheet(edit self, sheet: Int) -> Text {
  name = @any_case(@sheet_names[sheet])
  @quoted(name)
}

fn Writer.quoted(edit self, name: Str) -> Text {
  if name.has(' ') or @flip() { "'{name.replace("'", "''")}'" } else { name }
}

// Either end may come first, and they may be quoted together or apart.
fn Writer.run(edit self, first: Int, last: Int) -> List<Text> {
  (a, b) = if @flip() { (first, last) } else { (last, first) }
  if @flip() { return [@sheet(a), ":", @sheet(b), "!"] }
  [@quoted("{@sheet_names[a]}:{@sheet_names[b]}"), "!"]
}

fn Writer.term(edit self, term: Term, home: Address) -> Text {
  match term {
    :decoy => @spaced(["LOG10", "(", "1E5", ")", "&"]) + `"say ""A1 : B2"""`
    :unknown => @spaced(["Q1_total"])
    :elsewhere(sheets, range) => @spaced(["SUM", "(", sheets] + @corners(range, []) + [")"])
    :range(call, range) => @call(call, @reference(range, home.sheet))
    :run(call, range, last) => @call(call, @run(range.sheet, last) + @corners(range, []))
  }
}

fn Writer.call(edit self, call: Call, cells: [Text]) -> Text {
  choices = templates(call).split('|').list()
  words = choices[@variant % choices.size].words().list()
  words
    .map(word => match word {
      "#" => @spaced(cells)
      _ if word.starts_with("\"") => copy word
      else => @spaced([word])
    })
    .join("")
}

// The ways to write a call, with # in place of the range.
table templates(call: Call) -> Str {
  :sum          => "SUM ( # )"
  :bare         => "2 * #"
  :lookup       => "MATCH ( 0 , # )"
  :keys         => "XLOOKUP ( 1 , # , 2 )|_xlfn.XLOOKUP ( MAX ( 1 , 2 ) , # , 2 )|LOOKUP ( 1 , # , 2 )"
  :wanted       => "VLOOKUP ( # , 1 , 2 )|VLOOKUP ( 0 , \{1,2} , # )|INDEX ( \{1,2} , # )"
  :contents     => `CELL ( "contents" , # )|CELL ( "type" , # )`
  :index        => "INDEX ( # , 1 )"
  :tall_table   => "VLOOKUP ( MAX ( 1 , 2 ) , # , 2 )|VLOOKUP ( 1 , ( # ) , 2 , FALSE )"
  :wide_table   => "HLOOKUP ( \{1,2} ; # ; 2 )"
  :lookup_table => "LOOKUP ( 1 , # )|MAX ( LOOKUP ( \{1,2} , # ) , 2 )"
  :results      => "XLOOKUP ( 1 , 2 , # )|_xlfn.XLOOKUP ( 1 , 2 , ( # ) , 0 )|LOOKUP ( 1 , 2 , # )"
  :rows         => "ROWS ( # )|COLUMN ( # )|AREAS ( # )|_xlfn.SHEET ( # )"
  :about        => `CELL ( "Row" , # )|CELL ( "filename" , # )|ISFORMULA ( # )|ISREF ( # )`
}

fn is_fixed(part: Ends?) -> Bool {
  ends = part else return false
  ends.low.is_fixed and ends.high.is_fixed
}

// Fixed cells may go by one name, or by a name for each corner.
fn Writer.reference(edit self, range: Range, home_sheet: Int) -> List<Text> {
  if not is_fixed(range.rows) or not is_fixed(range.columns) or @flip() {
    return @in_a1(range, is_at_home: range.sheet == home_sheet)
  }

  if @flip() { return [@define(range)] }
  [first, last] = [true, false].map(is_first => {
    corner = Range {
      sheet: range.sheet,
      rows: range.rows.map(ends => only_end(ends, is_first)),
      columns: range.columns.map(ends => only_end(ends, is_first)),
    }

    @define(corner)
  }) else panic("a range has two corners")

  [first, ":", last]
}

fn only_end(ends: Ends, is_first: Bool) -> Ends {
  if is_first { Ends { ..ends, high: ends.low } } else { Ends { ..ends, low: ends.high } }
}

fn Writer.define(edit self, range: Range) -> Text {
  name = "Näme_{@definitions.size}"
  cells = @spaced(@in_a1(range, is_at_home: false))
  @definitions.push("name {name} {cells}")
  name
}

fn Writer.in_a1(edit self, range: Range, is_at_home: Bool) -> List<Text> {
  if is_at_home and @flip() { return @corners(range, []) }
  [@sheet(range.sheet), "!"] + @corners(range, [@sheet(range.sheet), "!"])
}

// Any two opposite corners will do, and the second may repeat the sheet.
fn Writer.corners(edit self, range: Range, sheet_prefix: [Text]) -> List<Text> {
  (left, right) = @either_way(range.columns, letters)
  (top, bottom) = @either_way(range.rows, row => "{row}")
  var words: List<Text> = [left + top]
  is_one_cell = left == right and top == bottom and not left.is_empty() and not top.is_empty()
  if is_one_cell and @flip() { return words }
  words.push(":")
  if @flip() { words.extend(sheet_prefix) }
  words + [right + bottom]
}

fn Writer.either_way(edit self, part: Ends?, write: fn(Int) -> Text) -> (Text, Text) {
  ends = part else return ("", "")
  low = dollar(ends.low) + write(ends.low.position)
  high = dollar(ends.high) + write(ends.high.position)
  if @flip() { (low, high) } else { (high, low) }
}

fn dollar(part: Part) -> Text {
  if part.is_fixed { "$" } else { "" }
}
