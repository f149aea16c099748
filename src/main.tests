// Runs the real main on a simulated machine. The command line is tested here, and each other topic
// has a file in tests/ that uses these helpers.
import random
import time
import unicode
import server/scenarios { CommandResult, run_command, start_command, write_file }
import ./fixtures { characters_where, example_history, example_scheme, hyphens }
import ./model { Model }

// The machine starts with the example's two files.
pub fn with_tool(scene: fn()) {
  scenarios.run(main, autostart: false, () => {
    write_file("scheme", example_scheme)
    write_file("history", example_history)
    scene()
  })
}

// Replaces the history. A semicolon ends a line.
pub fn write_history(text: Str) { write_file("history", text.replace("; ", "\n")) }

pub fn refusal(message: Str) -> CommandResult {
  CommandResult { exit_code: 2, stderr: "drawings: {message}\n" }
}

// The arguments may be more history files, or options.
pub fn update_with(arguments: Str) -> CommandResult {
  run_command("update scheme history {arguments} --date 2026-04-01")
}

pub fn remark_in(word: Str) -> Text {
  "\"{word}\" begins with #, but a comment needs a line of its own"
}

pub fn comma_in(word: Str) -> Text {
  "\"{word}\" has a comma, but only spaces may separate a list"
}

test "check lists the example's outdated drawings" with scenarios {
  stdout = """
    RECIPIENT       SHEET  HOLDS  STATUS
    City Planning   A-101  B      outdated, latest is 10
    City Planning   A-102  A      replaced by A-102a, A-102b
    Acme Builders   A-101  9      outdated, latest is 10
    Acme Builders   A-102  1      replaced by A-102a, A-102b
    Acme Builders   A-105  0      withdrawn
    Site Office     A-101  9      outdated, latest is 10
    Site Office     A-102  1      replaced by A-102a, A-102b
    Site Office     A-105  0      withdrawn
    Northern Steel  S-201  2      waiting for S-203 (still a draft)

    """
  with_tool(() => {
    expect run_command("check scheme history") == CommandResult { exit_code: 1, stdout }
  })
}

test "check lists current drawings only when asked" with scenarios {
  with_tool(() => {
    write_history("transmittal T1 2026-01-05; to Ann; sheet S1 2; release S1 C")
    expect run_command("check scheme history")
      == CommandResult { stdout: "Everyone is up to date.\n" }
    expect run_command("check --all scheme history").stdout
      == "RECIPIENT  SHEET  HOLDS  STATUS\nAnn        S1     2      current\n"
    expect run_command("check --all scheme history").exit_code == 0
  })
}

test "update writes the example's transmittals, and has no more once they're logged"
    with scenarios {
  stdout = """

    transmittal T-0044 2026-11-02 Replacements and withdrawals
    to City Planning
    sheet A-101 10
    sheet A-102a 0
    sheet A-102b 0
    notice A-102 replaced by A-102a, A-102b

    transmittal T-0045 2026-11-02 Replacements and withdrawals
    to Acme Builders
    to Site Office
    sheet A-101 10
    sheet A-102a 0
    sheet A-102b 0
    notice A-102 replaced by A-102a, A-102b
    notice A-105 withdrawn

    """
  stderr = """
    These can't be replaced yet:
    RECIPIENT       SHEET  HOLDS  STATUS
    Northern Steel  S-201  2      waiting for S-203 (still a draft)

    """
  with_tool(() => {
    expect run_command("update scheme history --date 2026-11-02")
      == CommandResult { exit_code: 1, stdout, stderr }
    write_file("history", concat([example_history.trim_end(), stdout]))
    expect run_command("update scheme history") == CommandResult { exit_code: 1, stderr }
  })
}

test "a recall of a mistyped sheet is refused" with scenarios {
  with_tool(() => {
    write_history(
      "transmittal T-1 2026-03-02; to Ann; sheet A-101 1; "
        + "transmittal T-2 2026-03-09; to Ann; recall A-1O1"
    )
    expect run_command("check scheme history")
      == refusal("history:6: no earlier line has the sheet A-1O1")
  })
}

test "a recall from a mistyped recipient is refused at the line that names them" with scenarios {
  with_tool(() => {
    write_history(
      "distribute * to Acme Ltd; release S1 1; transmittal T-1 2026-02-02; to Acme Ltd.; recall *"
    )
    expect run_command("update scheme history --date 2026-12-01")
      == refusal("history:4: {unknown_in_recall("Acme Ltd.")}")
  })
}

test "a recall needs known recipients, unless its transmittal has a sheet line" with scenarios {
  // Ann is always known, Cy never is, and Bo is if this names him.
  earlier = each("# to Bo", "distribute X* to BO", "transmittal T2 2026-01-05; to bo; notice S2")
  recipients = each("Bo", "Ann Bo Bo", "Bo Cy Ann", "Cy Bo").split_text(" ")
  ending = each("", "distribute * to Cy", "transmittal T4 2026-01-05; to Bo; to Cy; sheet S1 A")
  with_tool(() => {
    start = "transmittal T1 2026-01-05; to Ann; sheet S1 A; sheet S2 A; withdraw S2; {earlier}; "
      + "transmittal T3 2026-01-05; # A comment counts as a line.; "
    unknown = recipients.find_where(name => name == "Cy" or (name == "Bo" and earlier == "# to Bo"))
    kinds = ["recall *", "recall X* S1", "notice S2", "sheet S1 A"]
    for first in kinds {
      for second in kinds {
        contents = Set.of([first, second]).keys().join("; ")
        write_history("{start}to {recipients.join("; to ")}; {contents}; {ending}")
        found = run_command("check scheme history")
        if contents.contains("recall") and not contents.contains("sheet") and unknown is some(at) {
          line_number = start.count("; ") + 1 + at
          expect found == refusal("history:{line_number}: {unknown_in_recall(recipients[at])}")
        } else {
          expect found.exit_code < 2 and found.stderr == ""
        }
      }
    }
  })
}

fn unknown_in_recall(name: Str) -> Text {
  "there's a recall for \"{name}\", but nothing before this transmittal has that recipient"
}

test "for construction after the recipient is refused" with scenarios {
  with_tool(() => {
    write_history("release A-1 A; distribute A-* to Ann for construction")
    expect run_command("update scheme history --date 2026-12-01") == refusal(
      "history:2: \"A-* to Ann for construction\" ends with \"for construction\", "
        + "but those words belong before \"to\""
    )
  })
}

test "a pattern with a * inside it is refused" with scenarios {
  with_tool(() => {
    write_history("release A-101 0; distribute S-* A-*1 to Ann")
    expect run_command("update scheme history --date 2026-06-01")
      == refusal("history:2: \"A-*1\" has a * that isn't at its end")
  })
}

test "both commands print what the model does, and exit as it does" (seed: u64) with scenarios {
  has_lists = each(false, true)
  with_tool(() => {
    var rng = random.new(seed), firm = Model.new(edit rng, has_lists)
    for _ in 0..6 {
      for _ in 0..rng.below(12) { firm.act(edit rng) }
      output = firm.expect_commands()
      if rng.below(3) == 0 { firm.log(output) }
    }
  })
}

test "--only sends what the model does, and the rest then leaves all as one update would" (
  seed: u64,
) with scenarios {
  has_lists = each(false, true)
  with_tool(() => {
    var rng = random.new(seed), firm = Model.new(edit rng, has_lists)
    for _ in 0..3 {
      for _ in 0..rng.below(16) { firm.act(edit rng) }
      firm.expect_staged_updates(edit rng)
    }
  })
}

test "update names just the recalled revisions that the model sends in place of earlier ones" (
  seed: u64,
) with scenarios {
  with_tool(() => {
    var rng = random.new(seed), firm = Model.new(edit rng, has_lists: true)
    for _ in 0..3 {
      for _ in 0..rng.below(16) {
        if rng.below(3) == 0 { firm.swap_drawing(edit rng) } else { firm.act(edit rng) }
      }

      firm.expect_staged_updates(edit rng)
    }
  })
}

test "transmittals are dated today in the user's time zone" with scenarios {
  with_tool(() => {
    for (setting, offset) in [("EAST-12", 12h), ("WEST12", -12h)] {
      expect run_command("TZ={setting} update scheme history").stdout
        .starts_with("\ntransmittal T-0044 {time.date(Clock.now() + offset)} ")
    }

    expect run_command("TZ=Nowhere update scheme history").exit_code == 2
    expect run_command("update scheme history --date 2026-02-30").exit_code == 2
  })
}

test "files that were saved on Windows are read" with scenarios {
  with_tool(() => {
    expected = run_command("check scheme history")
    write_file("history", concat(["\u{feff}", example_history.replace("\n", "\r\n")]))
    expect run_command("check scheme history") == expected
  })
}

test "a file whose lines end in CR alone is refused" with scenarios {
  message = "a line has to end with LF or CR LF, but this one has another line break in it"
  with_tool(() => {
    write_file("history", "# Log\rtransmittal T1 2026-01-05\rto Ann\rsheet S1 9\rrelease S1 10\r")
    expect run_command("check scheme history") == refusal("history:1: {message}")

    write_file("scheme", "draft A..Z\rconstruction 0..99\r")
    write_history("transmittal T1 2026-01-05; to Ann; sheet S1 2; split S1 into S2; release S2 A")
    expect run_command("update scheme history") == refusal("scheme:1: {message}")
  })
}

// All whitespace that isn't a space or a tab.
const line_breaks = characters_where(c => {
  c.is_space() and c != '\t' and unicode.category(c) != :space_separator
})

test "no line is lost in the one above, whatever ends that" with scenarios {
  line_break = each(line_breaks)
  (file, contents) = each(("scheme", example_scheme), ("history", example_history))
  with_tool(() => {
    expected = run_command("check --all scheme history")
    var line_number = 0
    for at, byte in contents {
      if byte != '\n' { continue }
      line_number += 1
      write_file(file, concat([contents[..at], "{line_break}", contents[at + 1..]]))
      found = run_command("check --all scheme history")
      is_refused = found.exit_code == 2
        and found.stdout == ""
        and found.stderr.starts_with("drawings: {file}:{line_number}: ")
      expect found == expected or is_refused
    }
  })
}

test "a sheet's name that's pasted with a zero-width space is the same sheet" with scenarios {
  stdout = "RECIPIENT  SHEET  HOLDS  STATUS\nAnn        S1     9      outdated, latest is 10\n"
  with_tool(() => {
    write_history("transmittal T1 2026-01-05; to Ann; sheet S1 9; release S1\u{200b} 10")
    expect run_command("check scheme history") == CommandResult { exit_code: 1, stdout }
  })
}

test "a sheet's name that's pasted with a non-breaking hyphen is the same sheet" with scenarios {
  stdout = "RECIPIENT  SHEET  HOLDS  STATUS\nAnn        A-101  9      outdated, latest is 10\n"
  with_tool(() => {
    write_history("transmittal T-1 2026-02-02; to Ann; sheet A-101 9; release A\u{2011}101 10")
    expect run_command("check scheme history") == CommandResult { exit_code: 1, stdout }
  })
}

test "hyphens match in every kind of name and pattern, and are printed as first spelled"
    with scenarios {
  stdout = "\ntransmittal T-8 2026-04-01 Replacements and withdrawals\n"
    + "to Smith-Jones\nsheet A-101 10\nsheet A\u{2212}102 1\n"
  with_tool(() => {
    write_history(
      "transmittal T-7 2026-02-02; to Smith-Jones; sheet A-101 9; sheet S-1 0; "
        + "transmittal T\u{2011}5 2026-02-03; to Smith\u{2013}Jones; sheet A\u{2212}102 0; "
        + "transmittal T-6 2026-02-04; to Smith\u{2014}Jones; recall S\u{2010}*; "
        + "release A\u{2011}101 10; release A-102 1; release S-1 1"
    )
    expect update_with("--only 'A\u{2012}*' --only S\u{2015}1") == CommandResult { stdout }
  })
}

// Puts a hyphen in each of the model's names and patterns, drawing each one from these.
fn hyphenated(text: Str, choices: [Text], edit rng: random.Rng) -> Text {
  var spelled = ""
  for c in text.replace("T-", "T").chars {
    spelled.push_char(c)
    if c is 'P' | 'S' | 'T' { spelled.add(choices[rng.below(choices.size)]) }
  }

  spelled
}

fn with_plain_hyphens(take result: CommandResult) -> CommandResult {
  for hyphen in hyphens {
    result.stdout = result.stdout.replace(hyphen, "-")
    result.stderr = result.stderr.replace(hyphen, "-")
  }

  result
}

test "swapping hyphens in names and patterns changes only how they're spelled" (seed: u64)
    with scenarios {
  with_tool(() => {
    var rng = random.new(seed), firm = Model.new(edit rng, has_lists: true)
    for _ in 0..rng.below(30) { firm.act(edit rng) }

    // Sometimes a number is logged twice.
    records = firm.text + if rng.below(8) == 0 { "transmittal T-1 2026-01-05\n" } else { "" }
    write_file("scheme", model.scheme_text)
    for options in ["check --all", "update", "update --only S0 --only 'S1*'"] {
      write_file("history", hyphenated(records, ["-"], edit rng))
      expected = run_command("{hyphenated(options, ["-"], edit rng)} scheme history")
      write_file("history", hyphenated(records, hyphens, edit rng))
      found = run_command("{hyphenated(options, hyphens, edit rng)} scheme history")
      expect with_plain_hyphens(found) == expected
    }
  })
}

test "a remark after the scheme's revisions is refused" with scenarios {
  with_tool(() => {
    write_file("scheme", "draft A..H J..N P..Z # no I or O\nconstruction 0..99\n")
    write_history("transmittal T-1 2026-01-05; to Ann; sheet S1 I; release S1 J")
    expect run_command("check scheme history") == refusal("scheme:1: {remark_in("#")}")
  })
}

test "a comma between a split's successors is refused" with scenarios {
  with_tool(() => {
    write_history(
      "transmittal T-1 2026-01-05 Plans, set # 1; to Site office # 2, north; "
        + "sheet S1 1 Plan, level # 1; split S1 into S2, S3; release S2 0; release S3 0"
    )
    expect run_command("update scheme history --date 2026-04-01")
      == refusal("history:4: {comma_in("S2,")}")
  })
}

test "a release of a pattern or of a list of sheets is refused" with scenarios {
  (name, mark) = each(("A-*", "*"), ("A-101,A-102", "comma"))
  with_tool(() => {
    write_history("transmittal T-1 2026-02-02; to Ann; sheet A-101 9; release {name} 10")
    expect run_command("check scheme history")
      == refusal("history:4: \"{name}\" has a {mark}, but has to be the name of one sheet")
  })
}

test "a space in a sheet's name is refused where it leaves a revision for the title"
    with scenarios {
  with_tool(() => {
    write_history("transmittal T-1 2026-02-02; to Ann; sheet SK 11 2; release SK 11 3")
    expect run_command("check scheme history") == refusal(
      "history:3: \"SK 11 2\" has the revision 2 as its title, "
        + "but a sheet's name can't have a space"
    )
  })
}

test "records that only resemble a slip are accepted" with scenarios {
  stdout = """
    RECIPIENT                SHEET  HOLDS  STATUS
    Centre for Construction  A-1    -      listed, latest is 1
    Centre for Construction  A-2    -      listed, latest is 0
    Bo, Cy                   A-2    0      current
    Di                       A-2    0      current

    """
  with_tool(() => {
    write_history(
      "distribute A-* to Centre for Construction; "
        + "transmittal T-1 2026-03-02; to Bo, Cy; sheet A-1 1 2 bed flats, type *; "
        + "transmittal T-2 2026-02-02; to Centre for Construction; recall S*"
    )
    write_file(
      "more",
      "transmittal T-3 2026-02-02\nto Bo, Cy\nto Di\nrecall A-1\nsheet A-2 0 100\n",
    )
    expect run_command("check scheme history more --all") == CommandResult { exit_code: 1, stdout }
  })
}

test "a history that was wiped is refused" with scenarios {
  with_tool(() => {
    write_file("history", "")
    write_file("new", "\n# Nothing went out.\n")
    expect run_command("check scheme history new") == refusal("the history is empty")
  })
}

test "the files are refused as empty just if none of them has a record" with scenarios {
  unrecorded: List<Text> = ["", "\u{feff}", " \t\r\n\n", "# release S1 A\n"]
  recorded: List<Text> = [
    "# Log\nrelease S1 A",
    "transmittal T1 2026-01-05\nto Ann\nsheet S1 A\n",
    "distribute * to Ann\ntransmittal T1 2026-01-05\nto Ann\nrecall *\n",
    "distribute * to Ann\n",
  ]
  files = List.filled_by(each(1..=3), _ => each(unrecorded))
  record = each([""] + recorded)
  with_tool(() => {
    for chosen in 0..files.size {
      var arguments = "scheme"
      for at, contents in files {
        write_file("file{at}", if at == chosen { contents + record } else { contents })
        arguments.add(" file{at}")
      }

      found =
        ["check", "check --all", "update"].map(command => run_command("{command} {arguments}"))
      if record.is_empty() {
        expect found.all(result => result == refusal("the history is empty"))
      } else {
        expect found.all(result => result.exit_code == 0 and result.stderr == "")
      }
    }
  })
}

fn out_of_order(file: Str, ahead: Str) -> CommandResult {
  refusal(
    "{file}: its transmittals are all dated before those in {ahead}, which is named ahead of it"
  )
}

test "history files in the wrong order are refused" with scenarios {
  with_tool(() => {
    write_file("h2.txt", "transmittal T-1 2026-02-02\nto Ann\nsheet S1 1\n")
    write_file(
      "h10.txt",
      "transmittal T-2 2026-09-01\nto Ann\nsheet G1 0\nrecall *\nrelease S1 2\n",
    )
    write_file("h11.txt", "release G1 1\n")
    expect run_command("update scheme h10.txt h11.txt h2.txt --date 2026-12-01")
      == out_of_order("h2.txt", ahead: "h10.txt")
    expect run_command("update scheme h2.txt h10.txt h11.txt --date 2026-12-01") == CommandResult {}
  })
}

// Runs both commands on files whose transmittals have these dates.
fn expect_order_checked(files: [List<Text>]) {
  var arguments = "scheme", refusals = List<CommandResult>()
  for at, dates in files {
    var text = "release S1 A\n"
    for number, date in dates {
      text.add("transmittal T{at}-{number} {date}\nto Ann\nsheet S1 A\n")
    }

    write_file("file{at}", text)
    arguments.add(" file{at}")
    for ahead, others in files[..at] {
      if dates.is_empty() or others.is_empty() { continue }
      if dates.all(date => others.all(other => date < other)) {
        refusals.push(out_of_order("file{at}", ahead: "file{ahead}"))
      }
    }
  }

  for command in ["check", "update"] {
    found = run_command("{command} {arguments}")
    expect if refusals.is_empty() { found.exit_code == 0 } else { refusals.has(found) }
  }
}

test "files are refused just if one is wholly dated before one that's ahead of it" with scenarios {
  // A file has no transmittal, or one, or two in either order.
  (early, middle, late) = ("2025-12-31", "2026-01-09", "9999-01-01")
  kinds: List<List<Text>> = [
    [],
    [early],
    [middle],
    [late],
    [early, middle],
    [late, middle],
    [early, late],
  ]
  (first, second) = (each(kinds), each(kinds))
  with_tool(() => {
    for third in kinds { expect_order_checked([first, second, third]) }
  })
}

test "a file that update wrote is refused too, if it's dated before the history" with scenarios {
  with_tool(() => {
    write_file("new", run_command("update scheme history --date 2026-03-01").stdout)
    expect run_command("check scheme history new") == out_of_order("new", ahead: "history")
  })
}

test "a mistake is reported with its file and line, and nothing is printed" with scenarios {
  with_tool(() => {
    expect run_command("check scheme x") == refusal("x: no such file or folder")
    expect run_command("check history scheme")
      == refusal("history:1: expected draft or construction, but found transmittal")
    write_file("more", "# Typed by hand\n\nrelease A-101 I\n")
    expect run_command("check scheme history more")
      == refusal("more:3: revision I isn't in the scheme")
    write_file("more", "transmittal T9 2026-01-05\nto Ann\n")
    expect run_command("check scheme more history")
      == refusal("more: transmittal T9 ends with no sheets or notices")
    write_file("scheme", "")
    expect run_command("check scheme history") == refusal("scheme: the scheme has no revisions")
    expect run_command("check scheme").exit_code == 2
  })
}

test "a reader that goes away ends the tool with 141" with scenarios {
  with_tool(() => {
    process = start_command("check scheme history")
    process.close_output()
    expect process.wait_for_exit(1m) == 141
  })
}
