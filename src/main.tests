// Runs the real main on a simulated machine. The command line is tested here, and each other topic
// has a file in tests/ that uses these helpers.
import time
import server/scenarios { CommandResult, run_command, start_command, write_file }
import ./fixtures { example_history, example_scheme }

// The machine starts with the example's two files.
pub fn with_tool(scene: fn()) {
  scenarios.run(main, autostart: false, () => {
    write_file("scheme", example_scheme)
    write_file("history", example_history)
    scene()
  })
}

// Replaces the history. A semicolon ends a line.
pub fn write_history(text: Str) { write_file("history", text.replace("; ", "\n")) }

pub fn refusal(message: Str) -> CommandResult {
  CommandResult { exit_code: 2, stderr: "drawings: {message}\n" }
}

// The arguments may be more history files, or options.
pub fn update_with(arguments: Str) -> CommandResult {
  run_command("update scheme history {arguments} --date 2026-04-01")
}

pub fn remark_in(word: Str) -> Text {
  "\"{word}\" begins with #, but a comment needs a line of its own"
}

pub fn comma_in(word: Str) -> Text {
  "\"{word}\" has a comma, but only spaces may separate a list"
}

pub fn unknown_in_recall(name: Str) -> Text {
  "there's a recall for \"{name}\", but nothing before this transmittal has that recipient"
}

test "check lists the example's outdated drawings" with scenarios {
  stdout = """
    RECIPIENT       SHEET  HOLDS  STATUS
    City Planning   A-101  B      outdated, latest is 10
    City Planning   A-102  A      replaced by A-102a, A-102b
    Acme Builders   A-101  9      outdated, latest is 10
    Acme Builders   A-102  1      replaced by A-102a, A-102b
    Acme Builders   A-105  0      withdrawn
    Site Office     A-101  9      outdated, latest is 10
    Site Office     A-102  1      replaced by A-102a, A-102b
    Site Office     A-105  0      withdrawn
    Northern Steel  S-201  2      waiting for S-203 (still a draft)

    """
  with_tool(() => {
    expect run_command("check scheme history") == CommandResult { exit_code: 1, stdout }
  })
}

test "check lists current drawings only when asked" with scenarios {
  with_tool(() => {
    write_history("transmittal T1 2026-01-05; to Ann; sheet S1 2; release S1 C")
    expect run_command("check scheme history")
      == CommandResult { stdout: "Everyone is up to date.\n" }
    expect run_command("check --all scheme history").stdout
      == "RECIPIENT  SHEET  HOLDS  STATUS\nAnn        S1     2      current\n"
    expect run_command("check --all scheme history").exit_code == 0
  })
}

test "drafts that follow a construction revision are ignored" with scenarios {
  with_tool(() => {
    write_history(
      "transmittal T-1 2026-02-02; to Site Office; sheet A-1 2; "
        + "transmittal T-2 2026-03-02; to SITE   office; sheet a-1 C; release A-1 D"
    )
    expect run_command("check scheme history")
      == CommandResult { stdout: "Everyone is up to date.\n" }
  })
}

test "update writes the example's transmittals, and has no more once they're logged"
    with scenarios {
  stdout = """

    transmittal T-0044 2026-11-02 Replacements and withdrawals
    to City Planning
    sheet A-101 10
    sheet A-102a 0
    sheet A-102b 0
    notice A-102 replaced by A-102a, A-102b

    transmittal T-0045 2026-11-02 Replacements and withdrawals
    to Acme Builders
    to Site Office
    sheet A-101 10
    sheet A-102a 0
    sheet A-102b 0
    notice A-102 replaced by A-102a, A-102b
    notice A-105 withdrawn

    """
  stderr = """
    These can't be replaced yet:
    RECIPIENT       SHEET  HOLDS  STATUS
    Northern Steel  S-201  2      waiting for S-203 (still a draft)

    """
  with_tool(() => {
    expect run_command("update scheme history --date 2026-11-02")
      == CommandResult { exit_code: 1, stdout, stderr }
    write_file("history", concat([example_history.trim_end(), stdout]))
    expect run_command("update scheme history") == CommandResult { exit_code: 1, stderr }
  })
}

test "transmittals are dated today in the user's time zone" with scenarios {
  with_tool(() => {
    for (setting, offset) in [("EAST-12", 12h), ("WEST12", -12h)] {
      expect run_command("TZ={setting} update scheme history").stdout
        .starts_with("\ntransmittal T-0044 {time.date(Clock.now() + offset)} ")
    }

    expect run_command("TZ=Nowhere update scheme history").exit_code == 2
    expect run_command("update scheme history --date 2026-02-30").exit_code == 2
  })
}

test "a mistake is reported with its file and line, and nothing is printed" with scenarios {
  with_tool(() => {
    expect run_command("check scheme x") == refusal("x: no such file or folder")
    expect run_command("check history scheme")
      == refusal("history:1: expected draft or construction, but found transmittal")
    write_file("more", "# Typed by hand\n\nrelease A-101 I\n")
    expect run_command("check scheme history more")
      == refusal("more:3: revision I isn't in the scheme")
    write_file("more", "transmittal T9 2026-01-05\nto Ann\n")
    expect run_command("check scheme more history")
      == refusal("more: transmittal T9 ends with no sheets or notices")
    write_file("scheme", "")
    expect run_command("check scheme history") == refusal("scheme: the scheme has no revisions")
    expect run_command("check scheme").exit_code == 2
  })
}

test "a reader that goes away ends the tool with 141" with scenarios {
  with_tool(() => {
    process = start_command("check scheme history")
    process.close_output()
    expect process.wait_for_exit(1m) == 141
  })
}
