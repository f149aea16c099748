// Finds the sheets that a pattern matches. A pattern is a sheet's name, or a beginning and then *.
import ./lines { Mistake }
import ./names { Names }
import ./register { SheetId }

pub data Pattern {
  beginning: Text? = none,  // With a *, it also covers later sheets whose keys begin with this.
  sheets: List<SheetId>,    // The sheets that it matches so far.
}

// Returns the key of what comes before the pattern's *, or none if the pattern is a sheet's name.
pub fn beginning_of(word: Str) -> Text? {
  lines.check_listed(word)
  visible = names.visible_part(word)
  (beginning, some(rest)) = visible.cut('*') else return none
  if not rest.is_empty() {
    fail Mistake { message: "\"{word}\" has a * that isn't at its end" }
  }

  names.key_of(beginning)
}

// The sheets for each beginning that's been used, so that many lines can share one search.
pub type Beginnings { matches: Map<Text, List<SheetId>> = Map() }

pub fn Beginnings.new() -> Beginnings { Beginnings {} }

pub fn Beginnings.pattern(edit self, beginning: Str, sheets: Names) -> Pattern {
  matched = @matches.get_or_insert_by(beginning, () => {
    sheets.beginning_with(beginning).map(number => SheetId(number))
  })

  Pattern { beginning, sheets: matched }
}

// Call this when a sheet is first named. Returns the beginnings that match it.
pub fn Beginnings.add_sheet(edit self, sheet: SheetId, key: Str) -> ignorable List<Text> {
  var found = List<Text>()
  for beginning, edit matched in @matches {
    if key.starts_with(beginning) {
      matched.push(sheet)
      found.push(beginning)
    }
  }

  found
}
