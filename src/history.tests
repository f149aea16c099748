import ./fixtures { history_of }

// Lists what each recipient holds, as in "Ann: S1 A, S2 promised".
fn held_after(text: Str) -> List<Text> {
  history = history_of(text)
  List.filled_by(history.holdings.size, recipient => {
    sheets = history.holdings[recipient].sheets.map((sheet, holding) => match holding.drawing {
      some(revision) => "{history.sheet_name(sheet)} {history.scheme.label(revision)}"
      none => "{history.sheet_name(sheet)} promised"
    })

    "{history.recipients.spellings[recipient]}: {sheets.sorted().join(", ")}"
  })
}

const issued = "transmittal T1 2026-03-02 For comment; to Ann Lee; to Bo; sheet S1 A; sheet S2 B"

test "every recipient of a transmittal gets every sheet" {
  expect held_after("{issued}; transmittal T2 2026-04-01; to Bo; sheet S1 0 Site plan")
    == ["Ann Lee: S1 A, S2 B", "Bo: S1 0, S2 B"]
}

test "case and spacing don't make a new recipient or sheet" {
  expect held_after("{issued}; transmittal T2 2026-04-01; to ANN   lee; sheet s1 0")
    == ["Ann Lee: S1 0, S2 B", "Bo: S1 A, S2 B"]
}

test "a withdrawal finds its sheet in any case, and with its accent typed either way" {
  history = history_of("release É1 A; withdraw {each("É1", "é1", "E\u{301}1")}")
  expect history.register.is_retired(0)
}

test "a long name and a long split are read to their ends" {
  firm = "The Very Long Name Of A Firm ".repeat(5)
  expect held_after("transmittal T1 2026-03-02; to {firm}East; to {firm}West; sheet S1 A")
    == ["{firm}East: S1 A", "{firm}West: S1 A"]

  successors = List.filled_by(40, number => "N{number}").join(" ")
  expect history_of("release S1 A; split S1 into {successors}").register.replacements(0).size == 40
}

test "a release, a split and a withdrawal tell nobody" {
  expect held_after("{issued}; release S1 0; split S1 into S3 S4; withdraw S2")
    == held_after(issued)
}

test "a notice reaches only its transmittal's recipients" {
  notice = "transmittal T2 2026-04-01; to Bo; notice S1 was split; sheet S3 A"
  expect held_after("{issued}; split S1 into S3 S4; {notice}")
    == ["Ann Lee: S1 A, S2 B", "Bo: S2 B, S3 A, S4 promised"]
}

const second = "transmittal T2 2026-04-01; to Bo"

test "a recall takes the matching sheets from just its transmittal's recipients" {
  expect held_after("{issued}; {second}; recall s1") == ["Ann Lee: S1 A, S2 B", "Bo: S2 B"]
  expect held_after("{issued}; {second}; recall {each("*", "s*", "S2 S1", "S1*; recall S2 S1")}")
    == ["Ann Lee: S1 A, S2 B", "Bo: "]
  expect held_after("{issued}; release S3 A; {second}; recall S3 X*") == held_after(issued)
}

test "a recall takes a sheet that's split, withdrawn or only owed" {
  retired = "{issued}; split S1 into S3 S4; withdraw S2; {second}"
  expect held_after("{retired}; recall S1 S2")[1] == "Bo: "
  expect held_after("{retired}; notice S1; recall S1 S3")[1] == "Bo: S2 B, S4 promised"
}

test "a transmittal may both recall and send a sheet, and its lines take effect in order" {
  expect held_after("{issued}; {second}; recall *; sheet S2 A")[1] == "Bo: S2 A"
  expect held_after("{issued}; {second}; sheet S2 C; recall S2")[1] == "Bo: S1 A"
  expect held_after("{issued}; {second}; recall S*; sheet S3 A; recall S*")[1] == "Bo: "
}

fn expect_refused(more: Str, message: Str) {
  expect (history_of("{issued}; {more}").sheets.spellings.join(" ") catch e { e.message })
    == message
}

test "a line of the wrong form is refused" {
  expect_refused(
    "send S1",
    "expected one of transmittal, to, sheet, notice, recall, release, split, withdraw, but found send",
  )
  expect_refused("sheet S3", "expected sheet SHEET REVISION [TITLE]")
  expect_refused("split S1 S3 S4", "expected split SHEET into SHEET...")
  expect_refused("split S1 into", "expected split SHEET into SHEET...")
  expect_refused("withdraw S1 S2", "expected withdraw SHEET")
  expect_refused("sheet S3 100", "revision 100 isn't in the scheme")
  expect_refused("transmittal T2 2026-02-30", "expected a date as YYYY-MM-DD, but found 2026-02-30")
}

test "a transmittal that's incomplete or doubled is refused" {
  header = "transmittal T2 2026-04-01"
  expect_refused("transmittal t1 2026-04-01", "transmittal t1 is logged twice")
  expect_refused("{header}; sheet S1 B", "transmittal T2 has no recipients")
  expect_refused("{header}; to Bo", "transmittal T2 ends with no sheets or notices")
  expect_refused("{header}; to Bo; withdraw S1", "transmittal T2 ends with no sheets or notices")
  expect_refused("to Cy", "recipients have to come before a transmittal's sheets and notices")
  expect_refused("sheet s1 B", "S1 is listed twice in one transmittal")
  expect_refused(
    "withdraw S1; {each("to Cy", "sheet S3 A", "notice S1")}",
    outside_transmittal().message,
  )
  expect_refused(
    "{each("split S1 into S4", "release S1 B")}; {each("to Cy", "sheet S3 A")}",
    outside_transmittal().message,
  )
}

test "a split or a withdrawal that contradicts the records is refused" {
  expect_refused(each("withdraw S9", "split S9 into S3"), "no earlier line has the sheet S9")
  expect_refused("notice S1", "there's a notice for S1, but it hasn't been split or withdrawn")
  expect_refused("split S1 into S3 s3", "s3 is listed twice in one split")
  expect_refused("split S1 into S1 S3", "S1 can't be its own successor: give it a new number")
  expect_refused(
    "withdraw S1; {each("withdraw S1", "split S1 into S3", "split S2 into S1", "release S1 B")}",
    "S1 has already been split or withdrawn",
  )
}

test "a recall that's out of place, or has no pattern, is refused" {
  expect_refused("recall", "expected recall PATTERN...")
  expect_refused("release S1 B; recall *", outside_transmittal().message)
  expect_refused("transmittal T2 2026-04-01; recall *", "transmittal T2 has no recipients")
  expect_refused(
    "{second}; recall X*; to Cy",
    "recipients have to come before a transmittal's recalls",
  )
  expect_refused("recall S1; sheet S1 B", "S1 is listed twice in one transmittal")
  expect_refused("recall S1 s9; release S9 A", "no earlier line has the sheet s9")
}
