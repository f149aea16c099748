import tasks
import ./fixtures { example_history, history_of }
import ./report

// Lists what each recipient holds, as in "Ann: S1 A, S2 owed".
fn held_after(text: Str) -> List<Text> {
  history = history_of(text)
  List.filled_by(history.holdings.size, recipient => {
    sheets = history.holdings[recipient].sheets.map((sheet, holding) => match holding.drawing {
      some(revision) => "{history.sheet_name(sheet)} {history.scheme.label(revision)}"
      none => "{history.sheet_name(sheet)} owed"
    })

    "{history.recipients.spellings[recipient]}: {sheets.sorted().join(", ")}"
  })
}

const issued = "transmittal T1 2026-03-02 For comment; to Ann Lee; to Bo; sheet S1 A; sheet S2 B"

test "every recipient of a transmittal gets every sheet" {
  expect held_after("{issued}; transmittal T2 2026-04-01; to Bo; sheet S1 0 Site plan")
    == ["Ann Lee: S1 A, S2 B", "Bo: S1 0, S2 B"]
}

test "case and spacing don't make a new recipient or sheet" {
  expect held_after("{issued}; transmittal T2 2026-04-01; to ANN   lee; sheet s1 0")
    == ["Ann Lee: S1 0, S2 B", "Bo: S1 A, S2 B"]
}

test "a withdrawal finds its sheet in any case, and with its accent typed either way" {
  history = history_of("release É1 A; withdraw {each("É1", "é1", "E\u{301}1")}")
  expect history.register.is_retired(0)
}

test "a long name and a long split are read to their ends" {
  firm = "The Very Long Name Of A Firm ".repeat(5)
  expect held_after("transmittal T1 2026-03-02; to {firm}East; to {firm}West; sheet S1 A")
    == ["{firm}East: S1 A", "{firm}West: S1 A"]

  successors = List.filled_by(40, number => "N{number}").join(" ")
  expect history_of("release S1 A; split S1 into {successors}").register.replacements(0).size == 40
}

test "a release, a split and a withdrawal tell nobody" {
  expect held_after("{issued}; release S1 0; split S1 into S3 S4; withdraw S2")
    == held_after(issued)
}

test "a notice reaches only its transmittal's recipients" {
  notice = "transmittal T2 2026-04-01; to Bo; notice S1 was split; sheet S3 A"
  expect held_after("{issued}; split S1 into S3 S4; {notice}")
    == ["Ann Lee: S1 A, S2 B", "Bo: S2 B, S3 A, S4 owed"]
}

const second = "transmittal T2 2026-04-01; to Bo"

test "a recall takes the matching sheets from just its transmittal's recipients" {
  expect held_after("{issued}; {second}; recall s1") == ["Ann Lee: S1 A, S2 B", "Bo: S2 B"]
  expect held_after("{issued}; {second}; recall {each("*", "s*", "S2 S1", "S1*; recall S2 S1")}")
    == ["Ann Lee: S1 A, S2 B", "Bo: "]
  expect held_after("{issued}; release S3 A; {second}; recall S3 X*") == held_after(issued)
}

test "a recall takes a sheet that's split, withdrawn or only owed" {
  retired = "{issued}; split S1 into S3 S4; withdraw S2; {second}"
  expect held_after("{retired}; recall S1 S2")[1] == "Bo: "
  expect held_after("{retired}; notice S1; recall S1 S3")[1] == "Bo: S2 B, S4 owed"
}

test "a transmittal may both recall and send a sheet, and its lines take effect in order" {
  expect held_after("{issued}; {second}; recall *; sheet S2 A")[1] == "Bo: S2 A"
  expect held_after("{issued}; {second}; sheet S2 C; recall S2")[1] == "Bo: S1 A"
  expect held_after("{issued}; {second}; recall S*; sheet S3 A; recall S*")[1] == "Bo: "
}

// Lists the sheets in use that each recipient is listed for. A ! means for construction.
fn listed_after(text: Str) -> List<Text> {
  history = history_of(text)
  history.lists.map((recipient, list) => {
    in_use = list.sheets.filter((sheet, _) => not history.register.is_retired(sheet))
    sheets = in_use.map((sheet, stage) => {
      "{history.sheet_name(sheet)}{if stage == :construction { "!" } else { "" }}"
    })

    "{history.recipients.spellings[recipient]}: {sheets.sorted().join(" ")}"
  })
}

test "a distribute line lists its recipient for earlier and later sheets, and tells nobody" {
  records = "{issued}; distribute s2 A* to ANN lee; distribute S* for construction to Cy; "
    + "release a1 A; release S3 A; release B1 A"
  expect listed_after(records) == ["Ann Lee: S2 a1", "Cy: S1! S2! S3!"]
  expect held_after(records) == held_after(issued) + ["Cy: "]
}

test "patterns end at the first to or for, and the recipient is the rest of the line" {
  expect listed_after("{issued}; distribute S1 to Homes for construction to let, # 2")
    == ["Homes for construction to let, # 2: S1"]
  expect listed_after("{issued}; distribute S1 to Telfor construction")
    == ["Telfor construction: S1"]
  expect listed_after("release TO A; distribute TO for construction to to") == ["to: TO!"]
}

test "a recipient is listed under any name, unless it ends with the words for construction" {
  words = ["", "Centre", "for", "For", "to", "construction", "Construction", "construction\u{200b}"]
  name = [each(words), each(words), each(words[1..])].filter(word => word != "").join(" ")
  (condition, mark) = each(("", ""), ("for construction", "!"))
  records = "release S1 A; distribute S1 {condition} to {name}"
  if " {name}".replace("\u{200b}", "").ends_with(" for construction") {
    expect history_of(records) fails Mistake { message, .. }
      and message.contains(name)
      and message.ends_with("belong before \"to\"")
  } else {
    expect listed_after(records) == ["{name}: S1{mark}"]
  }
}

test "the last line that applies decides, whenever the sheet appears" {
  (rules, expected) = each(
    ("distribute S* to Bo; distribute S3* for construction to Bo", "Bo: S3!"),
    ("distribute S3* for construction to Bo; distribute S* to Bo", "Bo: S3"),
    ("distribute * to Bo; distribute S* for construction to Bo; distribute * to Bo", "Bo: S3"),
    ("distribute S3* to Bo; {second}; recall *", "Bo: "),
    ("distribute * to Bo; {second}; recall S3*", "Bo: "),
    ("distribute * to Bo; {second}; recall S3*; distribute S* to Bo", "Bo: S3"),
  )
  expect listed_after(each("{rules}; release S3 A", "release S3 A; {rules}")) == [expected]
}

test "a split passes a listing on to each successor that isn't listed already" {
  listed = "release S1 A; distribute A* to Bo; distribute S1 for construction to Bo"
  split = "split S1 into A1 B1"
  expect listed_after("{listed}; {split}; split B1 into B2") == ["Bo: A1 B2!"]
  expect listed_after("{listed}; {second}; recall A* B*; {split}") == ["Bo: A1! B1!"]
  expect listed_after("{listed}; {second}; recall S1; {split}") == ["Bo: A1"]
  expect listed_after("{listed}; {split}; {second}; recall S1 A1") == ["Bo: B1!"]
  expect listed_after("release S1 A; {split}; distribute S* to Bo") == ["Bo: "]
}

fn expect_refused(more: Str, message: Str) {
  expect (history_of("{issued}; {more}").sheets.spellings.join(" ") catch e { e.message })
    == message
}

test "a line of the wrong form is refused" {
  expect_refused(
    "send S1",
    "expected one of transmittal, to, sheet, notice, recall, release, split, withdraw, distribute, "
      + "but found send",
  )
  expect_refused("sheet S3", "expected sheet SHEET REVISION [TITLE]")
  expect_refused("split S1 S3 S4", "expected split SHEET into SHEET...")
  expect_refused("split S1 into", "expected split SHEET into SHEET...")
  expect_refused("withdraw S1 S2", "expected withdraw SHEET")
  expect_refused("sheet S3 100", "revision 100 isn't in the scheme")
  expect_refused("transmittal T2 2026-02-30", "expected a date as YYYY-MM-DD, but found 2026-02-30")
}

test "a transmittal that's incomplete or doubled is refused" {
  header = "transmittal T2 2026-04-01"
  expect_refused("transmittal t1 2026-04-01", "transmittal t1 is logged twice")
  expect_refused("{header}; sheet S1 B", "transmittal T2 has no recipients")
  expect_refused("{header}; to Bo", "transmittal T2 ends with no sheets or notices")
  expect_refused("{header}; to Bo; withdraw S1", "transmittal T2 ends with no sheets or notices")
  expect_refused("to Cy", "recipients have to come before a transmittal's sheets and notices")
  expect_refused("sheet s1 B", "S1 is listed twice in one transmittal")
  expect_refused(
    "withdraw S1; {each("to Cy", "sheet S3 A", "notice S1")}",
    outside_transmittal().message,
  )
  expect_refused(
    "{each("split S1 into S4", "release S1 B")}; {each("to Cy", "sheet S3 A")}",
    outside_transmittal().message,
  )
}

test "a split or a withdrawal that contradicts the records is refused" {
  expect_refused(each("withdraw S9", "split S9 into S3"), "no earlier line has the sheet S9")
  expect_refused("notice S1", "there's a notice for S1, but it hasn't been split or withdrawn")
  expect_refused("split S1 into S3 s3", "s3 is listed twice in one split")
  expect_refused("split S1 into S1 S3", "S1 can't be its own successor: give it a new number")
  expect_refused(
    "withdraw S1; {each("withdraw S1", "split S1 into S3", "split S2 into S1", "release S1 B")}",
    "S1 has already been split or withdrawn",
  )
}

test "a recall that's out of place, or has no pattern, is refused" {
  expect_refused("recall", "expected recall PATTERN...")
  expect_refused("release S1 B; recall *", outside_transmittal().message)
  expect_refused("transmittal T2 2026-04-01; recall *", "transmittal T2 has no recipients")
  expect_refused(
    "{second}; recall X*; to Cy",
    "recipients have to come before a transmittal's recalls",
  )
  expect_refused("recall S1; sheet S1 B", "S1 is listed twice in one transmittal")
  expect_refused("recall S1 s9; release S9 A", "no earlier line has the sheet s9")
}

test "a distribute line of the wrong form, or for a sheet that isn't in use, is refused" {
  rest = each(
    "",
    "S1",
    "S1 to",
    "to Bo",
    "for construction to Bo",
    "S1 for Bo",
    "S1 for tender to Bo",
    "S1 for construction to",
    "S1 for construction Bo",
    "S1 To Bo",
  )
  expect_refused(
    "distribute {rest}",
    "expected distribute PATTERN... [for construction] to RECIPIENT",
  )
  expect_refused(
    "distribute S1 for construction",
    "\"S1 for construction\" ends with \"for construction\", but those words belong before \"to\"",
  )
  expect_refused("distribute S* S9 to Bo; release S9 A", "no earlier line has the sheet S9")
  expect_refused(
    "{each("withdraw S1", "split S1 into S3")}; distribute S2 s1 to Bo",
    "s1 has already been split or withdrawn",
  )
}

test "a distribute line ends the transmittal above it" {
  expect_refused(
    "distribute * to Bo; {each("to Cy", "sheet S3 A", "recall *")}",
    outside_transmittal().message,
  )
  expect_refused("{second}; distribute * to Bo", "transmittal T2 ends with no sheets or notices")
}

// Changes one byte of the example, or cuts it short there.
test "a damaged history is replayed or refused, with no panic" (position: u16, new_byte: u8?) {
  var input = copy example_history
  index = Int(position) % input.size
  if new_byte is some(byte) { input[index] = byte } else { input.truncate(index) }
  _ = tasks.isolated(limits: tasks.Limits { cpu: :total(1s), memory: 1 << 28 }, () => {
    history = history_of(input.utf8_lossy()) catch _ { return 0 }
    report.table_of(history, report.findings(history, :everything, :all)).size
  })
}
