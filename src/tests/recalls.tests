// What the commands do after a recall, and the warning when a recalled revision goes out again.
import server/scenarios { CommandResult, run_command, write_file }
import ../main { update_with, with_tool, write_history }

test "a recall ends what's held, owed and listed, until a later line" with scenarios {
  stdout = """
    RECIPIENT  SHEET  HOLDS  STATUS
    Ann        A2     1      current
    Ann        S1     1      waiting for S4 (no revision yet)
    Ann        A4     -      listed, latest is 0
    Bo         A1     1      current
    Bo         S2     1      withdrawn
    Bo         S3     -      never sent, latest is 0

    """
  with_tool(() => {
    write_history(
      "distribute * to Ann; "
        + "transmittal T-1 2026-03-02; to Ann; to Bo; sheet A1 1; sheet A2 1; sheet S1 1; "
        + "sheet S2 1; withdraw S2; split S1 into S3 S4; release S3 0; "
        + "transmittal T-2 2026-03-09; to Ann; recall a* S2; sheet A2 1; "
        + "transmittal T-3 2026-03-09; to Bo; notice S1; recall S4 A2; release A3 0; "
        + "release A4 0; distribute A4 to ANN"
    )
    expect run_command("check scheme history --all") == CommandResult { exit_code: 1, stdout }
  })
}

test "whoever still holds a split sheet is sent even a successor that was recalled" with scenarios {
  stdout = """

    transmittal T-5 2026-06-01 Replacements and withdrawals
    to Ann
    to Bo
    sheet A2 0
    sheet B1 0
    notice A1 replaced by A2, B1

    """
  with_tool(() => {
    write_history(
      "transmittal T-1 2026-03-02; to Ann; to Bo; sheet A1 1; "
        + "transmittal T-2 2026-03-03; to Cy; sheet A1 1; distribute A* to Bo; "
        + "split A1 into A2 B1; release A2 0; release B1 0; "
        + "transmittal T-3 2026-03-09; to Ann; recall B*; "
        + "transmittal T-4 2026-03-09; to Cy; recall A1"
    )
    expect run_command("update scheme history --date 2026-06-01") == CommandResult { stdout }
  })
}

test "update says when it sends a recalled revision in place of an earlier one" with scenarios {
  stdout = "\ntransmittal T-3 2026-04-01 Replacements and withdrawals\nto Ann\nto Bo\nsheet S1 3\n"
  stderr = """
    These were recalled, and are being sent again:
    RECIPIENT  SHEET  HOLDS  STATUS
    Ann        S1     2      outdated, latest is 3

    """
  with_tool(() => {
    write_history(
      "transmittal T-1 2026-02-02; to Ann; sheet S1 3; "
        + "transmittal T-2 2026-03-02; to Ann; to Bo; recall S1; sheet S1 2"
    )
    expect update_with("") == CommandResult { stdout, stderr }

    // The way to go back is to release the old drawing as a new revision.
    write_file("new", "release S1 4")
    expect update_with("new") == CommandResult { stdout: stdout.replace("S1 3", "S1 4") }
  })
}

test "there's no warning if a recalled revision goes to someone who holds nothing of its sheet"
    with scenarios {
  stdout = """

    transmittal T-4 2026-04-01 Replacements and withdrawals
    to Ann
    sheet S2 0
    notice S1 replaced by S2

    transmittal T-5 2026-04-01 Replacements and withdrawals
    to Bo
    sheet S2 0

    """
  with_tool(() => {
    write_history(
      "transmittal T-1 2026-02-02; to Ann; sheet S1 1; split S1 into S2; "
        + "transmittal T-2 2026-03-02; to Ann; to Bo; sheet S2 0; "
        + "transmittal T-3 2026-04-01; to Ann; to Bo; recall S2; distribute S2 to Bo"
    )
    expect update_with("") == CommandResult { stdout }
  })
}

test "the table of what's sent again comes last, covers every recall, and has just what's sent"
    with scenarios {
  kept_back = """
    These notices are kept back, since a successor wasn't chosen:
    RECIPIENT  SHEET  HOLDS  STATUS
    Ann        S4     1      replaced by A2

    """
  waiting = """
    These can't be replaced yet:
    RECIPIENT  SHEET  HOLDS  STATUS
    Ann        S1     1      outdated, latest is 3; waiting for S2 (no revision yet)

    """
  resent = """
    These were recalled, and are being sent again:
    RECIPIENT  SHEET  HOLDS  STATUS
    Ann        S1     1      outdated, latest is 3; waiting for S2 (no revision yet)

    """
  with_tool(() => {
    write_history(
      "transmittal T-1 2026-02-02; to Ann; sheet S1 3; sheet A1 3; "
        + "transmittal T-2 2026-03-02; to Ann; recall *; sheet S1 2; sheet A1 2; sheet S4 1; "
        + "transmittal T-3 2026-03-03; to Ann; recall S1; sheet S1 1; "
        + "split S1 into S2; split S4 into A2; release A2 0"
    )
    expect update_with("").stderr
      == "{waiting}{resent}Ann        A1     2      outdated, latest is 3\n"
    expect update_with("--only 'S*'") == CommandResult {
      exit_code: 1,
      stdout: "\ntransmittal T-4 2026-04-01 Replacements and withdrawals\nto Ann\nsheet S1 3\n",
      stderr: kept_back + waiting + resent,
    }

    expect update_with("--only A2").stderr == ""
  })
}
