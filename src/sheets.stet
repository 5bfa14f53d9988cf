// A workbook's sheets, which are numbered as they're first named. Their case doesn't matter.
import unicode
import ./grid { Span }

// The listing starts a `listed` sheet, or has cells on it. Any other is only `mentioned`, and
// counts as empty, unless it's another workbook's. Then it's `unknown`, and this holds its card's
// title.
pub type Standing = listed | mentioned | unknown(Text)

pub data Sheet { name: Text, standing: Standing = :mentioned, is_on_line: Bool = false }

// Those that the `sheets` line names have the first numbers, in its order.
pub type Sheets { pub readonly all: List<Sheet> = [], numbers: Map<Text, Int> = Map() }

pub fn Sheets.new() -> Sheets { Sheets {} }

// Starts from the sheets that the `sheets` line names. Returns none if one is repeated.
pub fn Sheets.from_line(names: [Text]) -> Sheets? {
  var found = Sheets {}
  for position, name in names {
    if found.find_or_add(name) != position { return none }
    found.all[position].is_on_line = true
  }

  found
}

// A listing's [Jan ] can't be told from [Jan], so neither can a formula's 'Jan '!B2 from Jan!B2.
fn key_of(name: Str) -> Text { unicode.fold_full(name.trim()) }

pub fn is_same(a: Str, b: Str) -> Bool { key_of(a) == key_of(b) }

fn Sheets.find_or_add(edit self, name: Str) -> Int {
  key = key_of(name)
  if @numbers.get(key) is some(number) { return number }
  @numbers[key] = @all.size
  @all.push(Sheet { name })
  @all.size - 1
}

// Records that the listing starts this sheet or has a cell on it, and returns its number.
pub fn Sheets.add_listed(edit self, name: Str) -> Int {
  number = @find_or_add(name)
  edit sheet = @all[number]

  // The `sheets` line only gives the order, so this spelling replaces the line's.
  if sheet.is_on_line and sheet.standing is not :listed { sheet.name = name }
  sheet.standing = :listed
  number
}

// Records that a formula or a defined name refers to this sheet, and returns its number. It may be
// listed later, or never. `prefix` is how it's written, as in `[Prior.xlsx]Return!`.
pub fn Sheets.add_mentioned(edit self, name: Str, prefix: Str) -> Int {
  number = @find_or_add(name)
  if name.has(']') and @all[number].standing is :mentioned {
    @all[number].standing = :unknown(unicode.upper(prefix))
  }

  number
}

// None unless it's another workbook's sheet, and the listing so far doesn't have it.
pub fn Sheets.unknown_title(self, number: Int) -> Text? {
  if @all[number].standing is :unknown(title) { title } else { none }
}

// Whether the listing has a `sheets` line.
pub fn Sheets.has_order(self) -> Bool { @all.first() is some(sheet) and sheet.is_on_line }

// Whether a card could be on more than one sheet.
pub fn Sheets.has_several(self) -> Bool {
  @all.count(sheet => sheet.is_on_line) > 1
    or @all.count(sheet => sheet.standing is not :unknown(_)) > 1
}

// None unless exactly one is listed.
pub fn Sheets.only_listed(self) -> Int? {
  if @all.count(sheet => sheet.standing is :listed) != 1 { return none }
  @all.find_where(sheet => sheet.standing is :listed)
}

// The sheets from one end of a run to the other. Returns none unless both are on the `sheets` line.
pub fn Sheets.run_between(self, one_end: Str, other_end: Str) -> Span? {
  a = try @numbers.get(key_of(one_end))
  b = try @numbers.get(key_of(other_end))
  if @all[a].is_on_line and @all[b].is_on_line { Span.between(a, b) } else { none }
}

// What comes before an address on this sheet, such as `Rates!` or `'Form 4562'!`.
pub fn Sheets.prefix(self, number: Int) -> Text { @prefix_of([number]) }

// The same for a run of sheets, such as `Jan:Mar!` or `'Jan:Sch C'!`.
pub fn Sheets.run_prefix(self, run: Span) -> Text { @prefix_of([run.first, run.last]) }

fn Sheets.prefix_of(self, ends: [Int]) -> Text {
  is_plain = ends.all(number => {
    @all[number].name.bytes.all(byte => byte.is_letter() or byte.is_digit() or byte == '_')
  })

  written = ends.map(number => copy @all[number].name).join(":")
  if is_plain { "{written}!" } else { "'{written.replace("'", "''")}'!" }
}
