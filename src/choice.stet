// Which sheets go out in this run.
import unicode
import ./lines { Mistake }
import ./names { Names }
import ./patterns { Matcher }
import ./register { SheetId }

pub type Chosen = all | only(Set<SheetId>)

pub fn Chosen.has(self, sheet: SheetId) -> Bool {
  // The claims about a plain update rely on this.
  claim if self is :all { result }

  match self {
    :all => true
    :only(sheets) => sheets.has(sheet)
  }
}

// The sheets that any of these patterns matches, or all of them if there are no patterns.
pub fn by_patterns(arguments: [Text], sheets: Names) -> Chosen {
  claim if arguments.is_empty() { succeeds and result is :all }

  if arguments.is_empty() { return :all }
  var chosen = Set<SheetId>(), matcher = Matcher.new()
  for argument in arguments {
    word = only_word(argument)

    // A pattern has to match something, or a typing slip would look like nothing to send.
    matched = matcher.pattern(word, sheets)?.sheets else []
    if matched.is_empty() {
      fail Mistake { message: "\"{word}\" matches no sheet in the history" }
    }

    chosen.extend(matched)
  }

  :only(chosen)
}

fn only_word(argument: Str) -> Str {
  word = match unicode.words(argument) {
    [] => fail Mistake { message: "\"{argument}\" is empty" }
    [word] => word
    else => fail Mistake {
      message: "\"{argument}\" has a space, but each --only takes one pattern",
    }
  }

  if word.has_controls() {
    fail Mistake { message: "\"{word}\" has a control character" }
  }

  word
}
