// Compares the program's output and exit codes with a slow model's, on random histories. The model
// is written from README.md, and shares no code with the program.
import random
import server/scenarios { CommandResult, run_command, write_file }
import ./fixtures { history_of, update_after, update_date }
import ./report
import ./tests/random_histories { Firm }

// Sorting these as text would give the wrong order in both stages.
pub const scheme_text = "draft B A\nconstruction 9..11"
pub const labels: List<Text> = ["B", "A", "9", "10", "11"]
const first_construction = 2

// Some begin with others, so that patterns overlap.
pub const sheet_numbers: List<Int> = [0, 1, 10, 2, 3, 11, 100, 20, 12]
pub const people = 4

// Revisions are positions in `labels`. A promise has no revision.
pub data Item { person: Int, sheet: Int, revision: Int?, is_construction: Bool }

// A line that lists or unlists someone for a pattern. `lowest` is the earliest revision that's due.
data Listing { person: Int, pattern: Text, lowest: Int? }

// Nothing is summarized: every revision that was released or sent is kept.
pub type Model {
  pub readonly text: Text = "",
  released: List<(Int, Int)> = [],
  retirements: List<(Int, List<Int>)> = [],
  pub readonly items: List<Item> = [],
  favored: List<(Int, Int)> = [],  // This person gave up a construction drawing for this sheet.
  recalled: List<Item> = [],
  listings: List<Listing> = [],
  transmittal_count: Int = 0,
  only: List<Text> = [],  // The patterns that `update` is given.
}

pub fn Model.new() -> Model { Model {} }

pub fn Model.latest(self, sheet: Int) -> Int? {
  @released.filter(entry => entry.0 == sheet).map(entry => entry.1).max()
}

pub fn Model.is_retired(self, sheet: Int) -> Bool { @retirements.any(entry => entry.0 == sheet) }

pub fn Model.is_known(self, sheet: Int) -> Bool {
  @latest(sheet) is not none or @retirements.any(entry => entry.1.has(sheet))
}

// Applies each split in the order that it happened.
fn Model.successors(self, sheet: Int) -> List<Int> {
  var sheets: List<Int> = [sheet]
  for (retired, into) in @retirements {
    if sheets.has(retired) { sheets = sheets.filter(other => other != retired) + into }
  }

  Set.of(sheets).keys()
}

// Whether the sheet's latest revision is a draft that they lack, and they're owed it for
// construction.
fn Model.is_held_back(self, theirs: [Item], sheet: Int) -> Bool {
  held = theirs.filter(item => item.sheet == sheet)
  @latest(sheet) is some(latest)
    and latest < first_construction
    and held.any(item => item.is_construction)
    and not held.any(item => item.revision == latest)
}

// The successors that keep this person's sheet from being replaced.
fn Model.awaited(self, person: Int, sheet: Int) -> List<Int> {
  theirs = @items.filter(item => item.person == person)
  is_construction = theirs.any(item => item.sheet == sheet and item.is_construction)
  lowest = if is_construction { first_construction } else { 0 }
  @successors(sheet).filter(next => {
    not (@latest(next) is some(latest) and latest >= lowest) or @is_held_back(theirs, next)
  })
}

// The label of the sheet's last revision, if this person holds an earlier one and may be sent it.
fn Model.last_if_behind(self, person: Int, sheet: Int) -> Text? {
  theirs = @items.filter(item => item.person == person)
  held = try theirs.filter(item => item.sheet == sheet).filter_map(item => item.revision).max()
  last = try @latest(sheet)
  is_barred = last < first_construction and @favored.has((person, sheet))
  if held < last and not is_barred { labels[last] } else { none }
}

fn matches(pattern: Str, sheet: Int) -> Bool {
  beginning = pattern.strip_suffix("*") else return pattern == "S{sheet}"
  "S{sheet}".starts_with(beginning)
}

// The earliest revision of the sheet that this person is listed for.
fn Model.listed(self, person: Int, sheet: Int) -> Int? {
  (try @listings.last_where(line => line.person == person and matches(line.pattern, sheet))).lowest
}

// The label of the sheet's latest revision, if it's due by this person's list, and is neither
// theirs nor to replace something of theirs.
fn Model.due_by_list(self, person: Int, sheet: Int) -> Text? {
  lowest = try @listed(person, sheet)
  latest = try @latest(sheet)
  is_covered = @items.any(item => item.person == person and @successors(item.sheet).has(sheet))
  if @is_retired(sheet) or latest < lowest or is_covered { none } else { labels[latest] }
}

// Returns the lines that this person needs, sorted.
fn Model.all_needs(self, person: Int) -> List<Text> {
  var needed = List<Text>()
  theirs = @items.filter(item => item.person == person)
  for sheet in sheet_numbers {
    if @due_by_list(person, sheet) is some(latest) { needed.push("sheet S{sheet} {latest}") }
    if not theirs.any(item => item.sheet == sheet) { continue }
    if not @awaited(person, sheet).is_empty() {
      if @last_if_behind(person, sheet) is some(last) { needed.push("sheet S{sheet} {last}") }
      continue
    }

    if @is_retired(sheet) { needed.push_unique("notice S{sheet}") }
    for next in @successors(sheet) {
      latest = @latest(next) else panic("every successor has a revision")
      if not theirs.any(item => item.sheet == next and item.revision == latest) {
        needed.push_unique("sheet S{next} {labels[latest]}")
      }
    }
  }

  needed.sorted()
}

fn Model.is_chosen(self, sheet: Int) -> Bool {
  @only.is_empty() or @only.any(pattern => matches(pattern, sheet))
}

// Whether this person needs a notice for a chosen sheet, and also a successor that isn't chosen.
fn Model.is_kept_back(self, person: Int, sheet: Int) -> Bool {
  needed = @all_needs(person)
  @is_chosen(sheet) and needed.has("notice S{sheet}") and @successors(sheet).any(next => {
    not @is_chosen(next) and needed.any(line => line.starts_with("sheet S{next} "))
  })
}

// The sheet that a line or a row names in its second word.
fn sheet_in(line: Str) -> Int {
  line.words().list()[1][1..].to_int() else panic("a sheet is S and a number")
}

// Returns the lines that this person is sent in this run, sorted.
fn Model.needs(self, person: Int) -> List<Text> {
  if @only.is_empty() { return @all_needs(person) }
  @all_needs(person).filter(line => {
    @is_chosen(sheet_in(line)) and not @is_kept_back(person, sheet_in(line))
  })
}

// Whether this run sends them a revision of the sheet that was recalled from them, and they hold an
// earlier one.
fn Model.is_resent(self, person: Int, sheet: Int) -> Bool {
  @recalled.any(taken => {
    taken.person == person
      and taken.sheet == sheet
      and taken.revision is some(revision)
      and @needs(person).has("sheet S{sheet} {labels[revision]}")
      and @items.any(item => {
        item.person == person
          and item.sheet == sheet
          and item.revision is some(held)
          and held < revision
      })
  })
}

// Hands a sheet, notice or recall line to one person.
fn Model.deliver(edit self, person: Int, line: Str) {
  words = line.words().list()
  if words[0] == "recall" {
    for pattern in words[1..] {
      @recalled.append(
        @items.filter(item => item.person == person and matches(pattern, item.sheet))
      )
      @items.retain(item => item.person != person or not matches(pattern, item.sheet))
      @favored.retain(entry => entry.0 != person or not matches(pattern, entry.1))
      @listings.push(Listing { person, pattern, lowest: none })
    }

    return
  }

  sheet = sheet_in(line)
  if words[0] == "sheet" {
    revision = labels.find_where(label => label == words[2]) else panic("it's in the scheme")
    @released.push((sheet, revision))
    @items.push(Item { person, sheet, revision, is_construction: revision >= first_construction })
    return
  }

  held = @items.filter(item => item.person == person and item.sheet == sheet)
  @items.retain(item => item.person != person or item.sheet != sheet)
  for item in held {
    for next in @successors(sheet) {
      @items.push(Item { ..item, sheet: next, revision: none })
      if item.is_construction { @favored.push((person, next)) }
    }
  }
}

pub fn Model.release(edit self, sheet: Int, revision: Int) {
  @text.add("release S{sheet} {labels[revision]}\n")
  @released.push((sheet, revision))
}

pub fn Model.retire(edit self, sheet: Int, into: [Int]) {
  names = into.map(next => "S{next}").join(" ")
  @text.add(if into.is_empty() { "withdraw S{sheet}\n" } else { "split S{sheet} into {names}\n" })
  @retirements.push((sheet, into))
  for person in 0..people {
    lowest = @listed(person, sheet) else continue
    for next in into {
      if @listed(person, next) is none {
        @listings.push(Listing { person, pattern: "S{next}", lowest })
      }
    }
  }
}

pub fn Model.distribute(edit self, patterns: [Text], is_for_construction: Bool, person: Int) {
  condition = if is_for_construction { " for construction" } else { "" }
  @text.add("distribute {patterns.join(" ")}{condition} to P{person}\n")
  lowest = if is_for_construction { first_construction } else { 0 }
  for pattern in patterns { @listings.push(Listing { person, pattern, lowest }) }
}

pub fn Model.send(edit self, recipients: [Int], contents: [Text]) {
  @transmittal_count += 1
  @text.add("transmittal T-{@transmittal_count} 2026-01-05\n")
  for person in recipients {
    @text.add("to P{person}\n")
    for line in contents { @deliver(person, line) }
  }

  for line in contents { @text.add("{line}\n") }
}

// Adds the new transmittals to the history.
pub fn Model.log(edit self, output: Str) {
  @text.add(output)
  @transmittal_count += output.count("\ntransmittal ")
  for person in 0..people {
    for line in @needs(person) { @deliver(person, line) }
  }
}

// The people ("P") or the sheets ("S"), in the order that the history first names them.
pub fn Model.named(self, letter: Str) -> List<Int> {
  Set.of(@text.words().filter_map(word => (try word.strip_prefix(letter)).to_int())).keys()
}

fn Model.in_order(self, sheets: [Int]) -> List<Int> {
  @named("S").filter(sheet => sheets.has(sheet))
}

fn Model.fate(self, sheet: Int) -> Text {
  names = @in_order(@successors(sheet)).map(next => "S{next}")
  if names.is_empty() { "withdrawn" } else { "replaced by {names.join(", ")}" }
}

fn Model.status(self, person: Int, sheet: Int, held: Int?) -> Text {
  reasons = @in_order(@awaited(person, sheet)).map(next => {
    if @latest(next) is none { "S{next} (no revision yet)" } else { "S{next} (still a draft)" }
  })

  if not reasons.is_empty() {
    waiting = "waiting for {reasons.join(", ")}"
    last = @last_if_behind(person, sheet) else return waiting
    return "outdated, latest is {last}; {waiting}"
  }

  if @is_retired(sheet) { return @fate(sheet) }
  latest = @latest(sheet) else panic("a sheet with no revision is awaited")
  if held is none { return "never sent, latest is {labels[latest]}" }
  if held == latest { "current" } else { "outdated, latest is {labels[latest]}" }
}

// The rows of `check --all`. No name or label here is wider than its column's heading.
fn Model.rows(self) -> List<Text> {
  var rows = List<Text>()
  for person in @named("P") {
    for sheet in @named("S") {
      items = @items.filter(item => item.person == person and item.sheet == sheet)
      start = "P{person}         {"S{sheet}".pad_end(7)}"
      if @due_by_list(person, sheet) is some(latest) {
        rows.push("{start}-      listed, latest is {latest}")
      }

      if items.is_empty() { continue }
      held = items.filter_map(item => item.revision).max()
      label = if held is some(revision) { labels[revision] } else { "-" }
      rows.push("{start}{label.pad_end(7)}{@status(person, sheet, held)}")
    }
  }

  rows
}

fn table_of(rows: [Text]) -> Text {
  "RECIPIENT  SHEET  HOLDS  STATUS\n{rows.map(row => "{row}\n").join("")}"
}

fn listing(rows: [Text]) -> Text {
  if rows.is_empty() { "Everyone is up to date.\n" } else { table_of(rows) }
}

// The lines of this person's transmittal that follow its recipients.
fn Model.packet(self, person: Int) -> Text {
  needed = @needs(person)
  var sheets = "", notices = ""
  for sheet in @named("S") {
    if needed.first_where(line => line.starts_with("sheet S{sheet} ")) is some(line) {
      sheets.add("{line}\n")
    }

    if needed.has("notice S{sheet}") { notices.add("notice S{sheet} {@fate(sheet)}\n") }
  }

  sheets + notices
}

fn Model.transmittals(self, date: Str) -> Text {
  var text = "", number = @transmittal_count
  for packet, recipients in @named("P").group_by(person => @packet(person)) {
    if packet.is_empty() { continue }
    number += 1
    text.add("\ntransmittal T-{number} {date} Replacements and withdrawals\n")
    for person in recipients { text.add("to P{person}\n") }
    text.add(packet)
  }

  text
}

// Runs both commands in a scenario, and expects just the model's output and exit codes. Returns the
// new transmittals.
pub fn Model.expect_commands(self) -> Text {
  write_file("scheme", scheme_text)
  write_file("history", @text)
  if @text.is_empty() {
    for command in ["check", "check --all", "update"] {
      expect run_command("{command} scheme history")
        == CommandResult { exit_code: 2, stderr: "drawings: the history is empty\n" }
    }

    return ""
  }

  rows = @rows()
  outstanding = rows.filter(row => not row.ends_with(" current"))
  exit_code: u8 = if outstanding.is_empty() { 0 } else { 1 }
  expect run_command("check scheme history")
    == CommandResult { exit_code, stdout: listing(outstanding) }
  expect run_command("check --all scheme history")
    == CommandResult { exit_code, stdout: listing(rows) }

  @expect_update()
}

// Runs `update` in a scenario, and expects just the model's output and exit code. Returns the new
// transmittals.
fn Model.expect_update(self) -> Text {
  write_file("scheme", scheme_text)
  write_file("history", @text)
  stdout = @transmittals("{update_date}")
  rows = @rows().filter(row => @is_chosen(sheet_in(row)))
  kept_back = rows.filter(row => {
    any person in 0..people {
      row.starts_with("P{person} ") and @is_kept_back(person, sheet_in(row))
    }
  })

  waiting = rows.filter(row => row.contains(" waiting for "))
  resent = @rows().filter(row => {
    any person in 0..people {
      row.starts_with("P{person} ") and @is_resent(person, sheet_in(row))
    }
  })

  var stderr = ""
  if not kept_back.is_empty() {
    stderr.add("These notices are kept back, since a successor wasn't chosen:\n")
    stderr.add(table_of(kept_back))
  }

  if not waiting.is_empty() {
    stderr.add("These can't be replaced yet:\n{table_of(waiting)}")
  }

  if not resent.is_empty() {
    stderr.add("These were recalled, and are being sent again:\n{table_of(resent)}")
  }

  options = @only.map(pattern => " --only '{pattern}'").join("")
  expect run_command("update scheme history --date {update_date}{options}")
    == CommandResult { exit_code: if waiting.is_empty() { 0 } else { 1 }, stdout, stderr }

  stdout
}

// Sends the sheets that some patterns choose, and then the rest. Expects the model's output each
// time, and the same holdings in the end as after one plain `update`.
pub fn Model.expect_staged_updates(self, edit rng: random.Rng) {
  known = @named("S").filter(sheet => @is_known(sheet))
  if known.is_empty() { return }
  var at_once = copy self, staged = copy self
  at_once.log(at_once.expect_update())
  for _ in 0..=rng.below(2) {
    staged.only = List.filled_by(1 + rng.below(3), _ => {
      "S{known[rng.below(known.size)]}{if rng.below(3) == 0 { "*" } else { "" }}"
    })

    staged.log(staged.expect_update())
    expect staged.expect_update() == ""
  }

  staged.only = []
  staged.log(staged.expect_update())
  expect history_of(staged.text, scheme_text).holdings
      .map(theirs => (theirs.sheets, theirs.once_favored))
    == history_of(at_once.text, scheme_text).holdings
      .map(theirs => (theirs.sheets, theirs.once_favored))
}

test "the transmittals are the model's, and logging them leaves nothing to send" (seed: u64) {
  var rng = random.new(seed), firm = Firm.new(edit rng, has_lists: each(false, true))
  for _ in 0..6 {
    for _ in 0..rng.below(25) { firm.act(edit rng) }
    output = update_after(firm.model.text, scheme_text)
    expect output == firm.model.transmittals("{update_date}")
    expect update_after(firm.model.text + output, scheme_text) == ""

    // Sometimes they're sent, and sometimes the backlog grows.
    if rng.below(2) == 0 { firm.model.log(output) }
  }
}

// Compares the program with the model now, and after each order of these lines that's allowed.
fn Model.expect_every_order(self, pending: [Text]) {
  history = history_of(@text, scheme_text)
  expect report.table_of(history, report.findings(history, :all)) == table_of(@rows())
  expect update_after(@text, scheme_text) == @transmittals("{update_date}")
  for line in pending {
    if line == "notice S2" and not @is_retired(2) { continue }
    var next = copy self
    match line {
      "split S2 into S3" => next.retire(2, [3])
      "distribute S2" => if not @is_retired(2) { next.distribute(["S2"], false, 0) }
      else => next.send([0], [line])
    }

    next.expect_every_order(pending.filter(other => other != line))
  }
}

// Random histories seldom pass a promise through two notices.
test "the model agrees on every order of notices and drafts, where two sheets join and split" {
  var model = Model.new()
  model.send([0], ["sheet S0 9", "sheet S1 B"])
  model.retire(0, [2])
  model.retire(1, [2])
  model.release(2, each(0..=first_construction))
  model.release(3, each(0..=first_construction))
  model.expect_every_order([
    "notice S0", "notice S1", "sheet S2 B", "split S2 into S3", "notice S2", "sheet S3 B",
  ])
}

test "the model agrees on every order of a list, a recall, notices and a split" {
  var model = Model.new()
  model.send([0], ["sheet S0 9"])
  model.retire(0, [2])
  model.release(2, 1)
  model.release(3, each(1, first_construction))
  model.expect_every_order([
    "notice S0",
    "sheet S2 B",
    "split S2 into S3",
    "notice S2",
    "distribute S2",
    each("recall S0", "recall S2", "recall S3*"),
  ])
}

test "after recall *, nothing concerns them until a line sends or lists something" (seed: u64) {
  var rng = random.new(seed), firm = Firm.new(edit rng, has_lists: true)
  for _ in 0..rng.below(20) { firm.act(edit rng) }
  if not firm.model.named("P").has(0) { firm.model.distribute(["*"], false, 0) }
  firm.model.send([0], ["recall *"])
  for _ in 0..20 {
    history = history_of(firm.model.text, scheme_text)
    expect not report.table_of(history, report.findings(history, :all)).contains("P0")
    expect not update_after(firm.model.text, scheme_text).contains("P0")

    var next = copy firm
    next.act(edit rng)
    added = next.model.text[firm.model.text.size..]
    is_given = added.contains("to P0") and (added.contains("sheet") or added.contains("distribute"))
    if not is_given { firm = next }
  }
}
