// Finds the sheets that a pattern matches. A pattern is a sheet's name, or a beginning and then *.
import ./lines { Mistake }
import ./names { Names }
import ./register { SheetId }

pub data Pattern {
  beginning: Text? = none,  // With a *, it also covers later sheets whose keys begin with this.
  sheets: List<SheetId>,    // The sheets that it matches so far.
}

// Keeps the sheets for each beginning that's been used, so that many lines can share one search.
pub type Matcher { matches: Map<Text, List<SheetId>> = Map() }

pub fn Matcher.new() -> Matcher { Matcher {} }

// Returns none if the word has no *, and isn't the name of any of these sheets.
pub fn Matcher.pattern(edit self, word: Str, sheets: Names) -> Pattern? {
  beginning = beginning_of(word) else return Pattern { sheets: [SheetId(try sheets.find(word))] }
  matched = @matches.get_or_insert_by(beginning, () => {
    sheets.beginning_with(beginning).map(number => SheetId(number))
  })

  Pattern { beginning, sheets: matched }
}

// Call this when a sheet is first named. Returns the beginnings that match it.
pub fn Matcher.add_sheet(edit self, sheet: SheetId, key: Str) -> ignorable List<Text> {
  var found = List<Text>()
  for beginning, edit matched in @matches {
    if key.starts_with(beginning) {
      matched.push(sheet)
      found.push(beginning)
    }
  }

  found
}

// Returns the key of what comes before the pattern's *, or none if the pattern is a sheet's name.
fn beginning_of(word: Str) -> Text? {
  lines.check_no_remark_or_comma(word)
  visible = names.visible_part(word)
  (beginning, some(rest)) = visible.cut('*') else return none
  if not rest.is_empty() {
    fail Mistake { message: "\"{word}\" has a * that isn't at its end" }
  }

  names.key_of(beginning)
}
