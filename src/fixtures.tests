// Short ways to write values in tests.
import time
import ./history { History }
import ./lines
import ./packets
import ./register { Register, SheetId }
import ./revisions { Revision }
import ./scheme { Scheme }
import ./writing

pub const example_scheme: [u8] = embed "../example/scheme.txt"
pub const example_history: [u8] = embed "../example/history.txt"

pub fn draft(number: Int) -> Revision { Revision { stage: :draft, series: 0, number } }

pub fn construction(number: Int) -> Revision {
  Revision { stage: :construction, series: 1, number }
}

// Releases these revisions, and then retires these sheets in order.
pub fn register_of(
  revisions: [(SheetId, Revision)],
  retirements: [(SheetId, List<SheetId>)] = [],
) -> Register {
  var register = Register.new()
  for (sheet, revision) in revisions { register.release(sheet, revision) }
  for (sheet, successors) in retirements { register.retire(sheet, successors) }
  register
}

pub const usual_scheme = "draft A..Z\nconstruction 0..99\n"

pub fn scheme_of(text: Str) -> Scheme {
  var scheme = Scheme.new()
  for line in text.lines() { scheme.declare(lines.words_of(line)) }
  scheme
}

// Replays the records. A semicolon ends a line too.
pub fn history_of(text: Str, scheme: Str = usual_scheme) -> History {
  var history = History.new(scheme_of(scheme))
  for at, line in text.replace(";", "\n").lines() { history.replay(lines.words_of(line), at + 1) }
  history.end_transmittal()
  history
}

pub const update_date = time.Date { year: 2026, month: 4, day: 1 }

// The transmittals that a plain update writes after these records.
pub fn update_after(records: Str, scheme: Str = usual_scheme) -> Text {
  history = history_of(records, scheme)
  planned = packets.plan(history.register, history.holdings, history.lists, :all)
  writing.transmittals(history, planned, update_date)
}

pub const hyphens: List<Text> = [
  "-",
  "\u{2010}",
  "\u{2011}",
  "\u{2012}",
  "\u{2013}",
  "\u{2014}",
  "\u{2015}",
  "\u{2212}",
]

pub fn characters_where(is_wanted: fn(Char) -> Bool) -> List<Char> {
  var found = List<Char>()
  for code in 0..=0x10ffff {
    if Char.of(u32(code)) is some(c) and is_wanted(c) { found.push(c) }
  }

  found
}
