// Files as a whole: their line breaks, empty ones, and the order that they're named in.
import unicode
import server/scenarios { CommandResult, run_command, write_file }
import ../fixtures { characters_where, example_history, example_scheme }
import ../main { refusal, unknown_in_recall, update_with, with_tool, write_history }

// All whitespace that isn't a space or a tab.
const line_breaks = characters_where(c => {
  c.is_space() and c != '\t' and unicode.category(c) != :space_separator
})

fn out_of_order(file: Str, ahead: Str) -> CommandResult {
  refusal(
    "{file}: its transmittals are all dated before those in {ahead}, which is named ahead of it"
  )
}

// Runs both commands on files whose transmittals have these dates.
fn expect_order_checked(files: [List<Text>]) {
  var arguments = "scheme", refusals = List<CommandResult>()
  for at, dates in files {
    var text = "release S1 A\n"
    for number, date in dates {
      text.add("transmittal T{at}-{number} {date}\nto Ann\nsheet S1 A\n")
    }

    write_file("file{at}", text)
    arguments.add(" file{at}")
    for ahead, others in files[..at] {
      if dates.is_empty() or others.is_empty() { continue }
      if dates.all(date => others.all(other => date < other)) {
        refusals.push(out_of_order("file{at}", ahead: "file{ahead}"))
      }
    }
  }

  for command in ["check", "update"] {
    found = run_command("{command} {arguments}")
    expect if refusals.is_empty() { found.exit_code == 0 } else { refusals.has(found) }
  }
}

test "files that were saved on Windows are read" with scenarios {
  with_tool(() => {
    expected = run_command("check scheme history")
    write_file("history", concat(["\u{feff}", example_history.replace("\n", "\r\n")]))
    expect run_command("check scheme history") == expected
  })
}

test "a scheme and a history with CR LF keep their padded labels and numbers" with scenarios {
  stdout = "\ntransmittal 2026/100 2026-04-01 Replacements and withdrawals\n"
    + "to Ann\nsheet A1 P10\nsheet A2 C10\n"
  with_tool(() => {
    write_file("scheme", "draft P01..P12\r\nconstruction C01..C12\r\n")
    write_file(
      "history",
      "transmittal 2026/099 2026-02-02\r\nto Ann\r\nsheet A1 P09\r\nsheet A2 C09\r\n"
        + "transmittal 2026/041 2026-02-03\r\nto Bo\r\nsheet A1 P10\r\n"
        + "release A2 C10 Ground floor\r\n",
    )
    expect update_with("") == CommandResult { stdout }
  })
}

test "a file whose lines end in CR alone is refused" with scenarios {
  message = "a line has to end with LF or CR LF, but this one has another line break in it"
  with_tool(() => {
    write_file("history", "# Log\rtransmittal T1 2026-01-05\rto Ann\rsheet S1 9\rrelease S1 10\r")
    expect run_command("check scheme history") == refusal("history:1: {message}")

    write_file("scheme", "draft A..Z\rconstruction 0..99\r")
    write_history("transmittal T1 2026-01-05; to Ann; sheet S1 2; split S1 into S2; release S2 A")
    expect run_command("update scheme history") == refusal("scheme:1: {message}")
  })
}

test "no line is lost in the one above, whatever ends that" with scenarios {
  line_break = each(line_breaks)
  (file, contents) = each(("scheme", example_scheme), ("history", example_history))
  with_tool(() => {
    expected = run_command("check --all scheme history")
    var line_number = 0
    for at, byte in contents {
      if byte != '\n' { continue }
      line_number += 1
      write_file(file, concat([contents[..at], "{line_break}", contents[at + 1..]]))
      found = run_command("check --all scheme history")
      is_refused = found.exit_code == 2
        and found.stdout == ""
        and found.stderr.starts_with("drawings: {file}:{line_number}: ")
      expect found == expected or is_refused
    }
  })
}

test "a history that was wiped is refused" with scenarios {
  with_tool(() => {
    write_file("history", "")
    write_file("new", "\n# Nothing went out.\n")
    expect run_command("check scheme history new") == refusal("the history is empty")
  })
}

test "the files are refused as empty just if none of them has a record" with scenarios {
  unrecorded: List<Text> = ["", "\u{feff}", " \t\r\n\n", "# release S1 A\n"]
  recorded: List<Text> = [
    "# Log\nrelease S1 A",
    "transmittal T1 2026-01-05\nto Ann\nsheet S1 A\n",
    "distribute * to Ann\ntransmittal T1 2026-01-05\nto Ann\nrecall *\n",
    "distribute * to Ann\n",
  ]
  files = List.filled_by(each(1..=3), _ => each(unrecorded))
  record = each([""] + recorded)
  with_tool(() => {
    for chosen in 0..files.size {
      var arguments = "scheme"
      for at, contents in files {
        write_file("file{at}", if at == chosen { contents + record } else { contents })
        arguments.add(" file{at}")
      }

      found =
        ["check", "check --all", "update"].map(command => run_command("{command} {arguments}"))
      if record.is_empty() {
        expect found.all(result => result == refusal("the history is empty"))
      } else {
        expect found.all(result => result.exit_code == 0 and result.stderr == "")
      }
    }
  })
}

test "history files in the wrong order are refused" with scenarios {
  with_tool(() => {
    write_file("h2.txt", "transmittal T-1 2026-02-02\nto Ann\nsheet S1 1\n")
    write_file(
      "h10.txt",
      "transmittal T-2 2026-09-01\nto Ann\nsheet G1 0\nrecall *\nrelease S1 2\n",
    )
    write_file("h11.txt", "release G1 1\n")
    expect run_command("update scheme h10.txt h11.txt h2.txt --date 2026-12-01")
      == out_of_order("h2.txt", ahead: "h10.txt")
    expect run_command("update scheme h2.txt h10.txt h11.txt --date 2026-12-01") == CommandResult {}
  })
}

test "a refused line is reported before the files' order is" with scenarios {
  with_tool(() => {
    write_file("h10.txt", "transmittal T-2 2026-09-01\nto Ann\nrecall *\nrelease S1 2\n")
    write_file("h2.txt", "transmittal T-1 2026-02-02\nto Ann\nsheet S1 1\n")
    expect run_command("update scheme h10.txt h2.txt --date 2026-12-01")
      == refusal("h10.txt:2: {unknown_in_recall("Ann")}")
  })
}

test "files are refused just if one is wholly dated before one that's ahead of it" with scenarios {
  // A file has no transmittal, or one, or two in either order.
  (early, middle, late) = ("2025-12-31", "2026-01-09", "9999-01-01")
  kinds: List<List<Text>> = [
    [],
    [early],
    [middle],
    [late],
    [early, middle],
    [late, middle],
    [early, late],
  ]
  (first, second) = (each(kinds), each(kinds))
  with_tool(() => {
    for third in kinds { expect_order_checked([first, second, third]) }
  })
}

test "a file that update wrote is refused too, if it's dated before the history" with scenarios {
  with_tool(() => {
    write_file("new", run_command("update scheme history --date 2026-03-01").stdout)
    expect run_command("check scheme history new") == out_of_order("new", ahead: "history")
  })
}
