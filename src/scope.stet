// What the names in a workbook's formulas stand for: its sheets, and its defined names.
import unicode
import ./reference { Reference }
import ./sheets { Sheets }

pub type Scope { pub sheets: Sheets, defined_names: Map<Text, Reference> = Map() }

pub fn Scope.new(take known: Sheets = Sheets()) -> Scope { Scope { sheets: known } }

// Returns false if the name is already defined, in any case.
pub fn Scope.define(edit self, name: Str, target: Reference) -> Bool {
  if @lookup(name) is not none { return false }
  @defined_names[unicode.fold_full(name)] = target
  true
}

pub fn Scope.lookup(self, name: Str) -> Reference? { @defined_names.get(unicode.fold_full(name)) }
