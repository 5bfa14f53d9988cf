// What the names in a workbook's formulas stand for. Their case doesn't matter.
import unicode
import ./grid { Span }
import ./reference { Reference }

pub type Scope {
  pub readonly sheet_names: List<Text> = [],
  sheet_numbers: Map<Text, Int> = Map(),
  listed_sheets: Set<Int> = Set(),
  // How many sheets the `sheets` line names. They have the first numbers, in its order.
  ordered_count: Int = 0,
  // The sheets of other workbooks that haven't been listed, each with the title of its card.
  unknown_sheets: Map<Int, Text> = Map(),
  defined_names: Map<Text, Reference> = Map(),
}

pub fn Scope.new() -> Scope { Scope {} }

// Starts from the sheets that the `sheets` line names. Returns none if one is repeated.
pub fn Scope.with_order(sheets: [Text]) -> Scope? {
  var names = Scope { ordered_count: sheets.size }
  for position, name in sheets {
    if names.sheet_number(name) != position { return none }
  }

  names
}

pub fn Scope.has_order(self) -> Bool { @ordered_count > 0 }

// A listing's [Jan ] can't be told from [Jan], so neither can a formula's 'Jan '!B2 from Jan!B2.
fn sheet_key(name: Str) -> Text { unicode.fold_full(name.trim()) }

pub fn is_same_sheet(a: Str, b: Str) -> Bool { sheet_key(a) == sheet_key(b) }

// Sheets are numbered as they're first mentioned, so a formula may refer to one that comes later in
// the listing, or that isn't in it.
pub fn Scope.sheet_number(edit self, name: Str) -> Int {
  key = sheet_key(name)
  if @sheet_numbers.get(key) is some(number) { return number }
  @sheet_numbers[key] = @sheet_names.size
  @sheet_names.push(name)
  @sheet_names.size - 1
}

// The number of a reference's sheet. `prefix` is how it's written, as in `[Prior.xlsx]Return!`.
pub fn Scope.referred_sheet(edit self, name: Str, prefix: Str) -> Int {
  sheet = @sheet_number(name)
  if name.has(']') and not @listed_sheets.has(sheet) and not @unknown_sheets.has(sheet) {
    @unknown_sheets[sheet] = unicode.upper(prefix)
  }

  sheet
}

// None unless it's another workbook's sheet, and the listing so far doesn't have it.
pub fn Scope.unknown_title(self, sheet: Int) -> Text? { copy @unknown_sheets.get(sheet) }

// Whether a card could be on more than one sheet.
pub fn Scope.has_several_sheets(self) -> Bool {
  @ordered_count > 1 or @sheet_names.size - @unknown_sheets.size > 1
}

// The sheets from one end of a run to the other. Returns none unless both are on the `sheets` line.
pub fn Scope.run_between(self, one_end: Str, other_end: Str) -> Span? {
  a = try @sheet_numbers.get(sheet_key(one_end))
  b = try @sheet_numbers.get(sheet_key(other_end))
  if max(a, b) < @ordered_count { Span.between(a, b) } else { none }
}

// The number of a sheet that the listing has, and doesn't just mention. The `sheets` line only
// gives its order, so this spelling replaces the line's.
pub fn Scope.listed_sheet(edit self, name: Str) -> Int {
  sheet = @sheet_number(name)
  if sheet < @ordered_count and not @listed_sheets.has(sheet) { @sheet_names[sheet] = name }
  @listed_sheets.add(sheet)
  _ = @unknown_sheets.swap_remove(sheet)
  sheet
}

// The name of a sheet that the listing has, but that isn't on the `sheets` line.
pub fn Scope.unordered_sheet(self) -> Str? {
  sheet = try @listed_sheets.keys().first_where(listed => listed >= @ordered_count)
  @sheet_names[sheet]
}

// None unless the listing has exactly one sheet.
pub fn Scope.only_sheet(self) -> Int? {
  if @listed_sheets.keys() is [sheet] { sheet } else { none }
}

// What comes before an address on this sheet, such as `Rates!` or `'Form 4562'!`.
pub fn Scope.sheet_prefix(self, sheet: Int) -> Text { @prefix([sheet]) }

// The same for a run of sheets, such as `Jan:Mar!` or `'Jan:Sch C'!`.
pub fn Scope.run_prefix(self, run: Span) -> Text { @prefix([run.first, run.last]) }

fn Scope.prefix(self, ends: [Int]) -> Text {
  is_plain = ends.all(sheet => {
    @sheet_names[sheet].bytes.all(byte => byte.is_letter() or byte.is_digit() or byte == '_')
  })

  written = ends.map(sheet => copy @sheet_names[sheet]).join(":")
  if is_plain { "{written}!" } else { "'{written.replace("'", "''")}'!" }
}

// Returns false if the name is already defined.
pub fn Scope.define(edit self, name: Str, target: Reference) -> Bool {
  if @lookup(name) is not none { return false }
  @defined_names[unicode.fold_full(name)] = target
  true
}

pub fn Scope.lookup(self, name: Str) -> Reference? { @defined_names.get(unicode.fold_full(name)) }
