// What the scheme and the history have in common: each is lines of words.
import unicode
import ./names

// Something wrong with the input, in words for the person who has to mend it.
pub data Mistake {
  message: Text,
  earlier_line: Int? = none,  // The line that's at fault, if that only came to light after it.
}

// Returns no words for a blank line or a comment. A comment takes a whole line, because a name such
// as "Site office # 2" mustn't lose its end.
pub fn words_of(line: [u8]) -> List<Str> {
  text = unicode.trim(line.utf8() else fail Mistake { message: "the line isn't UTF-8" })

  // What follows it looks like a line of its own, but would be lost in a comment or a title.
  if text.chars.any(is_line_break) {
    fail Mistake {
      message: "a line has to end with LF or CR LF, but this one has another line break in it",
    }
  }

  if text.starts_with("#") { return [] }
  words = unicode.words(text)
  if words.any(word => word.has_controls()) {
    fail Mistake { message: "the line has a control character" }
  }

  words
}

// Each word of a list is taken for a name, so it mustn't be the start of a remark or have a comma.
pub fn check_no_remark_or_comma(word: Str) {
  if names.visible_part(word).starts_with("#") {
    fail Mistake { message: "\"{word}\" begins with #, but a comment needs a line of its own" }
  }

  if word.has(',') {
    fail Mistake { message: "\"{word}\" has a comma, but only spaces may separate a list" }
  }
}

// A pattern or a list would make a new sheet, and leave the ones that were meant as they were.
pub fn check_sheet_name(name: Str) {
  mark = if name.has('*') { "*" } else if name.has(',') { "comma" } else { return }
  fail Mistake { message: "\"{name}\" has a {mark}, but has to be the name of one sheet" }
}

fn is_line_break(c: Char) -> Bool { c is '\n'..='\r' | '\u{85}' | '\u{2028}' | '\u{2029}' }

expect words_of(" to\tSite\u{a0}office  # 2 ") == ["to", "Site", "office", "#", "2"]
expect words_of("  # to Acme").is_empty()
expect words_of("\u{c}to Acme\r") == ["to", "Acme"]
expect words_of([0xff]) fails Mistake { message: "the line isn't UTF-8", .. }
expect words_of("to \u{1b}[2J") fails Mistake { message: "the line has a control character", .. }
