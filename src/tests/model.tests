// A slow model of both commands. It's written from README.md, and shares no code with the program.
import time
import server/scenarios { CommandResult }

// Sorting these as text would give the wrong order in both stages.
pub const scheme_text = "draft B A\nconstruction 9..11"
pub const labels: List<Text> = ["B", "A", "9", "10", "11"]
pub const first_construction = 2

// Some begin with others, so that patterns overlap.
pub const sheet_numbers: List<Int> = [0, 1, 10, 2, 3, 11, 100, 20, 12]
pub const people = 4

// Revisions are positions in `labels`. A sheet that's only owed has no revision.
pub data Item { person: Int, sheet: Int, revision: Int?, is_construction: Bool }

// A line that lists or unlists someone for a pattern. `lowest` is the earliest revision that's due.
data Listing { person: Int, pattern: Text, lowest: Int? }

// Nothing is summarized: every revision that was released or sent is kept.
pub type Model {
  pub readonly text: Text = "",
  released: List<(Int, Int)> = [],
  retirements: List<(Int, List<Int>)> = [],
  pub readonly items: List<Item> = [],
  favored: List<(Int, Int)> = [],  // This person gave up a construction drawing for this sheet.
  recalled: List<Item> = [],
  listings: List<Listing> = [],
  transmittal_count: Int = 0,
  pub only: List<Text> = [],  // The patterns that `update` is given.
}

pub fn Model.new() -> Model { Model {} }

pub fn Model.latest(self, sheet: Int) -> Int? {
  @released.filter(entry => entry.0 == sheet).map(entry => entry.1).max()
}

pub fn Model.is_retired(self, sheet: Int) -> Bool { @retirements.any(entry => entry.0 == sheet) }

pub fn Model.is_known(self, sheet: Int) -> Bool {
  @latest(sheet) is not none or @retirements.any(entry => entry.1.has(sheet))
}

// Applies each split in the order that it happened.
fn Model.successors(self, sheet: Int) -> List<Int> {
  var sheets: List<Int> = [sheet]
  for (retired, into) in @retirements {
    if sheets.has(retired) { sheets = sheets.filter(other => other != retired) + into }
  }

  Set.of(sheets).keys()
}

// Whether the sheet's latest revision is a draft that they lack, and they're owed it for
// construction.
fn Model.is_held_back(self, theirs: [Item], sheet: Int) -> Bool {
  held = theirs.filter(item => item.sheet == sheet)
  @latest(sheet) is some(latest)
    and latest < first_construction
    and held.any(item => item.is_construction)
    and not held.any(item => item.revision == latest)
}

// The successors that keep this person's sheet from being replaced.
fn Model.awaited(self, person: Int, sheet: Int) -> List<Int> {
  theirs = @items.filter(item => item.person == person)
  is_construction = theirs.any(item => item.sheet == sheet and item.is_construction)
  lowest = if is_construction { first_construction } else { 0 }
  @successors(sheet).filter(next => {
    not (@latest(next) is some(latest) and latest >= lowest) or @is_held_back(theirs, next)
  })
}

// The label of the sheet's last revision, if this person holds an earlier one and may be sent it.
fn Model.last_if_behind(self, person: Int, sheet: Int) -> Text? {
  theirs = @items.filter(item => item.person == person)
  held = try theirs.filter(item => item.sheet == sheet).filter_map(item => item.revision).max()
  last = try @latest(sheet)
  is_barred = last < first_construction and @favored.has((person, sheet))
  if held < last and not is_barred { labels[last] } else { none }
}

fn matches(pattern: Str, sheet: Int) -> Bool {
  beginning = pattern.strip_suffix("*") else return pattern == "S{sheet}"
  "S{sheet}".starts_with(beginning)
}

// The earliest revision of the sheet that this person is listed for.
fn Model.listed(self, person: Int, sheet: Int) -> Int? {
  (try @listings.last_where(line => line.person == person and matches(line.pattern, sheet))).lowest
}

// The label of the sheet's latest revision, if it's due by this person's list, and is neither
// theirs nor to replace something of theirs.
fn Model.due_by_list(self, person: Int, sheet: Int) -> Text? {
  lowest = try @listed(person, sheet)
  latest = try @latest(sheet)
  is_covered = @items.any(item => item.person == person and @successors(item.sheet).has(sheet))
  if @is_retired(sheet) or latest < lowest or is_covered { none } else { labels[latest] }
}

// Returns the lines that this person needs, sorted.
fn Model.all_needs(self, person: Int) -> List<Text> {
  var needed = List<Text>()
  theirs = @items.filter(item => item.person == person)
  for sheet in sheet_numbers {
    if @due_by_list(person, sheet) is some(latest) { needed.push("sheet S{sheet} {latest}") }
    if not theirs.any(item => item.sheet == sheet) { continue }
    if not @awaited(person, sheet).is_empty() {
      if @last_if_behind(person, sheet) is some(last) { needed.push("sheet S{sheet} {last}") }
      continue
    }

    if @is_retired(sheet) { needed.push_unique("notice S{sheet}") }
    for next in @successors(sheet) {
      latest = @latest(next) else panic("every successor has a revision")
      if not theirs.any(item => item.sheet == next and item.revision == latest) {
        needed.push_unique("sheet S{next} {labels[latest]}")
      }
    }
  }

  needed.sorted()
}

fn Model.is_chosen(self, sheet: Int) -> Bool {
  @only.is_empty() or @only.any(pattern => matches(pattern, sheet))
}

// Whether this person needs a notice for a chosen sheet, and also a successor that isn't chosen.
fn Model.is_kept_back(self, person: Int, sheet: Int) -> Bool {
  needed = @all_needs(person)
  @is_chosen(sheet) and needed.has("notice S{sheet}") and @successors(sheet).any(next => {
    not @is_chosen(next) and needed.any(line => line.starts_with("sheet S{next} "))
  })
}

// The sheet that a line or a row names in its second word.
fn sheet_in(line: Str) -> Int {
  line.words().list()[1][1..].to_int() else panic("a sheet is S and a number")
}

// Returns the lines that this person is sent in this run, sorted.
fn Model.needs(self, person: Int) -> List<Text> {
  if @only.is_empty() { return @all_needs(person) }
  @all_needs(person).filter(line => {
    @is_chosen(sheet_in(line)) and not @is_kept_back(person, sheet_in(line))
  })
}

// Whether this run sends them a revision of the sheet that was recalled from them, and they hold an
// earlier one.
fn Model.is_resent(self, person: Int, sheet: Int) -> Bool {
  @recalled.any(taken => {
    taken.person == person
      and taken.sheet == sheet
      and taken.revision is some(revision)
      and @needs(person).has("sheet S{sheet} {labels[revision]}")
      and @items.any(item => {
        item.person == person
          and item.sheet == sheet
          and item.revision is some(held)
          and held < revision
      })
  })
}

// Hands a sheet, notice or recall line to one person.
fn Model.deliver(edit self, person: Int, line: Str) {
  words = line.words().list()
  if words[0] == "recall" {
    for pattern in words[1..] {
      @recalled.append(
        @items.filter(item => item.person == person and matches(pattern, item.sheet))
      )
      @items.retain(item => item.person != person or not matches(pattern, item.sheet))
      @favored.retain(entry => entry.0 != person or not matches(pattern, entry.1))
      @listings.push(Listing { person, pattern, lowest: none })
    }

    return
  }

  sheet = sheet_in(line)
  if words[0] == "sheet" {
    revision = labels.find_where(label => label == words[2]) else panic("it's in the scheme")
    @released.push((sheet, revision))
    @items.push(Item { person, sheet, revision, is_construction: revision >= first_construction })
    return
  }

  held = @items.filter(item => item.person == person and item.sheet == sheet)
  @items.retain(item => item.person != person or item.sheet != sheet)
  for item in held {
    for next in @successors(sheet) {
      @items.push(Item { ..item, sheet: next, revision: none })
      if item.is_construction { @favored.push((person, next)) }
    }
  }
}

pub fn Model.release(edit self, sheet: Int, revision: Int) {
  @text.add("release S{sheet} {labels[revision]}\n")
  @released.push((sheet, revision))
}

pub fn Model.retire(edit self, sheet: Int, into: [Int]) {
  names = into.map(next => "S{next}").join(" ")
  @text.add(if into.is_empty() { "withdraw S{sheet}\n" } else { "split S{sheet} into {names}\n" })
  @retirements.push((sheet, into))
  for person in 0..people {
    lowest = @listed(person, sheet) else continue
    for next in into {
      if @listed(person, next) is none {
        @listings.push(Listing { person, pattern: "S{next}", lowest })
      }
    }
  }
}

pub fn Model.distribute(edit self, patterns: [Text], is_for_construction: Bool, person: Int) {
  condition = if is_for_construction { " for construction" } else { "" }
  @text.add("distribute {patterns.join(" ")}{condition} to P{person}\n")
  lowest = if is_for_construction { first_construction } else { 0 }
  for pattern in patterns { @listings.push(Listing { person, pattern, lowest }) }
}

pub fn Model.send(edit self, recipients: [Int], contents: [Text]) {
  @transmittal_count += 1
  @text.add("transmittal T-{@transmittal_count} 2026-01-05\n")
  for person in recipients {
    @text.add("to P{person}\n")
    for line in contents { @deliver(person, line) }
  }

  for line in contents { @text.add("{line}\n") }
}

// Adds the new transmittals to the history.
pub fn Model.log(edit self, output: Str) {
  @text.add(output)
  @transmittal_count += output.count("\ntransmittal ")
  for person in 0..people {
    for line in @needs(person) { @deliver(person, line) }
  }
}

// The people ("P") or the sheets ("S"), in the order that the history first names them.
pub fn Model.named(self, letter: Str) -> List<Int> {
  Set.of(@text.words().filter_map(word => (try word.strip_prefix(letter)).to_int())).keys()
}

fn Model.in_order(self, sheets: [Int]) -> List<Int> {
  @named("S").filter(sheet => sheets.has(sheet))
}

fn Model.fate(self, sheet: Int) -> Text {
  names = @in_order(@successors(sheet)).map(next => "S{next}")
  if names.is_empty() { "withdrawn" } else { "replaced by {names.join(", ")}" }
}

fn Model.status(self, person: Int, sheet: Int, held: Int?) -> Text {
  reasons = @in_order(@awaited(person, sheet)).map(next => {
    if @latest(next) is none { "S{next} (no revision yet)" } else { "S{next} (still a draft)" }
  })

  if not reasons.is_empty() {
    waiting = "waiting for {reasons.join(", ")}"
    last = @last_if_behind(person, sheet) else return waiting
    return "outdated, latest is {last}; {waiting}"
  }

  if @is_retired(sheet) { return @fate(sheet) }
  latest = @latest(sheet) else panic("a sheet with no revision is awaited")
  if held is none { return "never sent, latest is {labels[latest]}" }
  if held == latest { "current" } else { "outdated, latest is {labels[latest]}" }
}

// The rows of `check --all`. No name or label here is wider than its column's heading.
pub fn Model.rows(self) -> List<Text> {
  var rows = List<Text>()
  for person in @named("P") {
    for sheet in @named("S") {
      items = @items.filter(item => item.person == person and item.sheet == sheet)
      start = "P{person}         {"S{sheet}".pad_end(7)}"
      if @due_by_list(person, sheet) is some(latest) {
        rows.push("{start}-      listed, latest is {latest}")
      }

      if items.is_empty() { continue }
      held = items.filter_map(item => item.revision).max()
      label = if held is some(revision) { labels[revision] } else { "-" }
      rows.push("{start}{label.pad_end(7)}{@status(person, sheet, held)}")
    }
  }

  rows
}

pub fn table_of(rows: [Text]) -> Text {
  "RECIPIENT  SHEET  HOLDS  STATUS\n{rows.map(row => "{row}\n").join("")}"
}

// The lines of this person's transmittal that follow its recipients.
fn Model.packet(self, person: Int) -> Text {
  needed = @needs(person)
  var sheets = "", notices = ""
  for sheet in @named("S") {
    if needed.first_where(line => line.starts_with("sheet S{sheet} ")) is some(line) {
      sheets.add("{line}\n")
    }

    if needed.has("notice S{sheet}") { notices.add("notice S{sheet} {@fate(sheet)}\n") }
  }

  sheets + notices
}

pub fn Model.transmittals(self, date: time.Date) -> Text {
  var text = "", number = @transmittal_count
  for packet, recipients in @named("P").group_by(person => @packet(person)) {
    if packet.is_empty() { continue }
    number += 1
    text.add("\ntransmittal T-{number} {date} Replacements and withdrawals\n")
    for person in recipients { text.add("to P{person}\n") }
    text.add(packet)
  }

  text
}

// What `check` prints, with or without --all, and how it exits.
pub fn Model.check(self, shows_all: Bool) -> CommandResult {
  rows = @rows()
  outstanding = rows.filter(row => not row.ends_with(" current"))
  shown = if shows_all { rows } else { outstanding }
  CommandResult {
    exit_code: if outstanding.is_empty() { 0 } else { 1 },
    stdout: if shown.is_empty() { "Everyone is up to date.\n" } else { table_of(shown) },
  }
}

// What `update` prints, and how it exits.
pub fn Model.update(self, date: time.Date) -> CommandResult {
  stdout = @transmittals(date)
  rows = @rows().filter(row => @is_chosen(sheet_in(row)))
  kept_back = rows.filter(row => {
    any person in 0..people {
      row.starts_with("P{person} ") and @is_kept_back(person, sheet_in(row))
    }
  })

  waiting = rows.filter(row => row.contains(" waiting for "))
  resent = @rows().filter(row => {
    any person in 0..people {
      row.starts_with("P{person} ") and @is_resent(person, sheet_in(row))
    }
  })

  var stderr = ""
  if not kept_back.is_empty() {
    stderr.add("These notices are kept back, since a successor wasn't chosen:\n")
    stderr.add(table_of(kept_back))
  }

  if not waiting.is_empty() {
    stderr.add("These can't be replaced yet:\n{table_of(waiting)}")
  }

  if not resent.is_empty() {
    stderr.add("These were recalled, and are being sent again:\n{table_of(resent)}")
  }

  CommandResult { exit_code: if waiting.is_empty() { 0 } else { 1 }, stdout, stderr }
}
