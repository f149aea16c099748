// Compares the program's transmittals with a slow model's, on random histories. The model is
// written from README.md, and shares no code with the program.
import random
import time
import ./fixtures { scheme_of }
import ./history { History }
import ./lines
import ./packets
import ./writing

// Sorting these as text would give the wrong order in both stages.
const scheme_text = "draft B A\nconstruction 9..11"
const labels: List<Text> = ["B", "A", "9", "10", "11"]
const first_construction = 2
const sheet_count = 9
const people = 4

// Revisions are positions in `labels`. A promise has no revision.
data Item { person: Int, sheet: Int, revision: Int?, is_construction: Bool }

// Nothing is summarized: every revision that was released or sent is kept.
type Model {
  text: Text = "",
  released: List<(Int, Int)> = [],
  retirements: List<(Int, List<Int>)> = [],
  items: List<Item> = [],
  transmittal_count: Int = 0,
}

fn Model.latest(self, sheet: Int) -> Int? {
  @released.filter(entry => entry.0 == sheet).map(entry => entry.1).max()
}

fn Model.is_retired(self, sheet: Int) -> Bool { @retirements.any(entry => entry.0 == sheet) }

// Applies each split in the order that it happened.
fn Model.successors(self, sheet: Int) -> List<Int> {
  var sheets: List<Int> = [sheet]
  for (retired, into) in @retirements {
    if sheets.has(retired) { sheets = sheets.filter(other => other != retired) + into }
  }

  Set.of(sheets).keys()
}

// Whether the sheet's latest revision is a draft that they lack, and they're owed it for
// construction.
fn Model.is_held_back(self, theirs: [Item], sheet: Int) -> Bool {
  held = theirs.filter(item => item.sheet == sheet)
  @latest(sheet) is some(latest)
    and latest < first_construction
    and held.any(item => item.is_construction)
    and not held.any(item => item.revision == latest)
}

// Returns the lines that this person needs, sorted.
fn Model.needs(self, person: Int) -> List<Text> {
  var needed = List<Text>()
  theirs = @items.filter(item => item.person == person)
  for sheet in 0..sheet_count {
    held = theirs.filter(item => item.sheet == sheet)
    if held.is_empty() { continue }
    lowest = if held.any(item => item.is_construction) { first_construction } else { 0 }
    successors = @successors(sheet)
    if not successors.all(next => @latest(next) is some(latest) and latest >= lowest) { continue }
    if successors.any(next => @is_held_back(theirs, next)) { continue }
    if @is_retired(sheet) { needed.push_unique("notice S{sheet}") }
    for next in successors {
      latest = @latest(next) else panic("every successor has a revision")
      if not theirs.any(item => item.sheet == next and item.revision == latest) {
        needed.push_unique("sheet S{next} {labels[latest]}")
      }
    }
  }

  needed.sorted()
}

// Hands a sheet line or a notice line to one person.
fn Model.deliver(edit self, person: Int, line: Str) {
  words = line.words().list()
  sheet = words[1][1..].to_int() else panic("a sheet is S and a number")
  if words[0] == "sheet" {
    revision = labels.find_where(label => label == words[2]) else panic("it's in the scheme")
    @released.push((sheet, revision))
    @items.push(Item { person, sheet, revision, is_construction: revision >= first_construction })
    return
  }

  held = @items.filter(item => item.person == person and item.sheet == sheet)
  @items.retain(item => item.person != person or item.sheet != sheet)
  for item in held {
    for next in @successors(sheet) { @items.push(Item { ..item, sheet: next, revision: none }) }
  }
}

// Logs something that the drafting room might do, if the records allow it.
fn Model.act(edit self, edit rng: random.Rng) {
  sheet = rng.below(sheet_count)
  revision = rng.below(labels.size)
  may_issue = not @is_retired(sheet) or (@latest(sheet) is some(latest) and revision <= latest)
  is_known = @latest(sheet) is not none or @retirements.any(entry => entry.1.has(sheet))
  match rng.below(8) {
    0..=2 if may_issue => @transmit(edit rng, "sheet S{sheet} {labels[revision]}")
    3..=4 if may_issue => {
      @text.add("release S{sheet} {labels[revision]}\n")
      @released.push((sheet, revision))
    }
    5..=6 if @is_retired(sheet) => @transmit(edit rng, "notice S{sheet}")
    7 if is_known and not @is_retired(sheet) => {
      drawn = Set.of(List.filled_by(rng.below(4), _ => rng.below(sheet_count))).keys()
      into = drawn.filter(next => next != sheet and not @is_retired(next))
      names = into.map(next => "S{next}").join(" ")
      @text.add(
        if into.is_empty() { "withdraw S{sheet}\n" } else { "split S{sheet} into {names}\n" }
      )
      @retirements.push((sheet, into))
    }
    else => {}
  }
}

fn Model.transmit(edit self, edit rng: random.Rng, line: Str) {
  @transmittal_count += 1
  @text.add("transmittal T{@transmittal_count} 2026-01-05\n")
  for person in Set.of([rng.below(people), rng.below(people)]) {
    @text.add("to P{person}\n")
    @deliver(person, line)
  }

  @text.add("{line}\n")
}

fn program_output(text: Str) -> Text {
  var history = History.new(scheme_of(scheme_text))
  for line in text.lines() { history.replay(lines.words_of(line)) }
  history.end_transmittal()
  planned = packets.plan(history.register, history.holdings)
  writing.transmittals(history, planned, time.Date { year: 2026, month: 1, day: 6 })
}

// Expects just what the model says is needed, with a transmittal for each different packet.
fn Model.expect_output(self, output: Str) {
  var sent = List.filled(people, List<Text>())
  blocks = output.split_text("\ntransmittal ")[1..].map(block => block.lines())
  for block in blocks {
    contents = block[1..].filter(line => not line.starts_with("to "))
    for person in 0..people {
      if not block.has("to P{person}") { continue }
      expect sent[person].is_empty()
      sent[person] = contents.map(line => @without_reason(line)).sorted()
    }
  }

  needed = List.filled_by(people, person => @needs(person))
  expect sent == needed
  expect blocks.size == Set.of(needed.filter(packet => not packet.is_empty())).size
}

// Checks the reason that a notice gives, and drops it.
fn Model.without_reason(self, line: Str) -> Text {
  ["notice", name, ..] = line.words().list() else return line
  reason = line.trim_prefix("notice {name} ")
  successors = @successors(name[1..].to_int() else panic("a sheet is S and a number"))
  if successors.is_empty() {
    expect reason == "withdrawn"
  } else {
    expect reason.trim_prefix("replaced by ").split_text(", ").sorted().join(" ")
      == successors.map(next => "S{next}").sorted().join(" ")
  }

  "notice {name}"
}

test "the transmittals are the model's, and logging them leaves nothing to send" (seed: u64) {
  var rng = random.new(seed), model = Model {}
  for _ in 0..6 {
    for _ in 0..rng.below(25) { model.act(edit rng) }
    output = program_output(model.text)
    model.expect_output(output)
    expect program_output(model.text + output) == ""

    // Sometimes they're sent, and sometimes the backlog grows.
    if rng.below(2) == 0 { continue }
    model.text.add(output)
    model.transmittal_count += people
    for person in 0..people {
      for line in model.needs(person) { model.deliver(person, line) }
    }
  }
}
