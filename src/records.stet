// Reads one line of the history. README.md describes the format.
import time
import ./lines { Mistake }
import ./names
import ./revisions { Stage }
import ./scheme { Scheme }

pub table Keyword | form: Str {
  transmittal     | "transmittal NUMBER DATE [TITLE]"
  to              | "to RECIPIENT"
  sheet           | "sheet SHEET REVISION [TITLE]"
  notice          | "notice SHEET [REASON]"
  recall          | "recall PATTERN..."
  release         | "release SHEET REVISION [TITLE]"
  split           | "split SHEET into SHEET..."
  withdraw        | "withdraw SHEET"
  distribute      | "distribute PATTERN... [for construction] to RECIPIENT"
}

// What a line says. Its names and patterns are as they were typed, since what they mean depends on
// the lines before it.
pub type Record =
  | transmittal(number: Str, date: time.Date)
  | to(recipient: Text)
  | sheet(name: Str, label: Str)
  | notice(name: Str)
  | recall(patterns: [Str])
  | release(name: Str, label: Str)
  | retire(name: Str, successors: [Str])  // A split, or a withdrawal if it has no successors.
  | distribute(patterns: [Str], due_from: Stage, recipient: Text)

pub fn keyword_of(word: Str) -> Keyword {
  Keyword.from_name(word) else {
    keywords = Keyword.all.map(known => known.name).join(", ")
    fail Mistake { message: "expected one of {keywords}, but found {word}" }
  }
}

// Any other line ends the transmittal above it.
pub fn Keyword.continues_transmittal(self) -> Bool { self is :to | :sheet | :notice | :recall }

// Reads the words that follow the keyword.
pub fn read(keyword: Keyword, rest: [Str], scheme: Scheme) -> Record {
  from rest

  if keyword is :sheet | :release { check_title(rest, scheme) }
  match (keyword, rest) {
    (:transmittal, [number, date, ..]) => :transmittal(number, read_date(date))
    (:to, [_, ..]) => :to(rest.join(" "))
    (:sheet, [name, label, ..]) => :sheet(name, label)
    (:notice, [name, ..]) => :notice(name)
    (:recall, [_, ..]) => :recall(rest)
    (:release, [name, label, ..]) => :release(name, label)
    (:split, [name, "into", _, ..]) => :retire(name, rest[2..])
    (:withdraw, [name]) => :retire(name, [])
    (:distribute, _) => read_distribute(rest)
    else => fail keyword.wrong_form()
  }
}

fn read_date(word: Str) -> time.Date {
  time.Date.parse(word)
    else fail Mistake { message: "expected a date as YYYY-MM-DD, but found {word}" }
}

// In "sheet SK 11 2", the sheet that was meant is SK 11, and its revision was taken for a title.
fn check_title(rest: [Str], scheme: Scheme) {
  if rest is [_, _, title] and scheme.revision(title) is not none {
    fail Mistake {
      message: "\"{rest.join(" ")}\" has the revision {title} as its title, "
        + "but a sheet's name can't have a space",
    }
  }
}

fn read_distribute(rest: [Str]) -> Record {
  end = rest.find_where(word => word == "to" or word == "for")
    else fail Keyword.distribute.wrong_form()

  // At the end, "for construction" would become part of the name of someone who doesn't exist.
  if ends_with_for_construction(rest[end..]) {
    fail Mistake {
      message: "\"{rest.join(" ")}\" ends with \"for construction\", "
        + "but those words belong before \"to\"",
    }
  }

  (due_from, name) = match rest[end..] {
    ["to", _, ..] if end > 0 => (Stage.draft, rest[end + 1..])
    ["for", "construction", "to", _, ..] if end > 0 => (Stage.construction, rest[end + 3..])
    else => fail Keyword.distribute.wrong_form()
  }

  :distribute(rest[..end], due_from, name.join(" "))
}

// Invisible characters don't hide those words, but "for" has to be a whole one.
fn ends_with_for_construction(words: [Str]) -> Bool {
  visible = names.visible_part(words.join(" "))
  start = visible.strip_suffix("for construction") else return false
  start.is_empty() or start.ends_with(" ")
}

fn Keyword.wrong_form(self) -> Mistake { Mistake { message: "expected {@form}" } }
