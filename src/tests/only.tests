// Sending some sheets now, and the rest later, with --only.
import server/scenarios { CommandResult, run_command, write_file }
import ../main { comma_in, refusal, remark_in, update_with, with_tool, write_history }

const disciplines = "transmittal T-007 2026-03-02; to Acme; to City; "
  + "sheet A-1 9; sheet A-2 0; sheet S-1 0; "
  + "transmittal T-008 2026-03-09; to Steel Co; sheet S-1 0; sheet S-2 1; "
  + "release A-1 10; release S-1 1; withdraw A-2; split S-2 into S-3 S-4; release S-3 0; "
  + "release S-4 A; release M-1 B; distribute M-* to City"

const steel_waits = """
  These can't be replaced yet:
  RECIPIENT  SHEET  HOLDS  STATUS
  Steel Co   S-2    1      waiting for S-4 (still a draft)

  """

test "--only sends one discipline's sheets once, and a plain update then sends the rest"
    with scenarios {
  architectural = """

    transmittal T-009 2026-04-01 Replacements and withdrawals
    to Acme
    to City
    sheet A-1 10
    notice A-2 withdrawn

    """
  rest = """

    transmittal T-010 2026-04-01 Replacements and withdrawals
    to Acme
    to Steel Co
    sheet S-1 1

    transmittal T-011 2026-04-01 Replacements and withdrawals
    to City
    sheet S-1 1
    sheet M-1 B

    """
  with_tool(() => {
    write_history(disciplines)
    expect update_with("--only 'A-*'") == CommandResult { stdout: architectural }
    write_file("new", architectural)
    expect update_with("new --only 'A-*'") == CommandResult {}
    expect update_with("new") == CommandResult { exit_code: 1, stdout: rest, stderr: steel_waits }
  })
}

test "--only reports a chosen sheet that waits, and sends its split once that's ready"
    with scenarios {
  meanwhile = """

    transmittal T-009 2026-04-01 Replacements and withdrawals
    to Acme
    to City
    to Steel Co
    sheet S-1 1

    """
  ready = """

    transmittal T-009 2026-04-01 Replacements and withdrawals
    to Acme
    to City
    sheet S-1 1

    transmittal T-010 2026-04-01 Replacements and withdrawals
    to Steel Co
    sheet S-1 1
    sheet S-3 0
    sheet S-4 0
    notice S-2 replaced by S-3, S-4

    """
  with_tool(() => {
    write_history(disciplines)
    expect update_with("--only 's-*'")
      == CommandResult { exit_code: 1, stdout: meanwhile, stderr: steel_waits }
    expect update_with("--only S-3 --only S-4") == CommandResult {}
    write_file("new", "release S-4 0\n")
    expect update_with("new --only 'S-*'") == CommandResult { stdout: ready }
  })
}

test "--only may be repeated and overlap, and choose a withdrawn or a listed sheet" with scenarios {
  stdout = """

    transmittal T-009 2026-04-01 Replacements and withdrawals
    to Acme
    notice A-2 withdrawn

    transmittal T-010 2026-04-01 Replacements and withdrawals
    to City
    sheet M-1 B
    notice A-2 withdrawn

    """
  with_tool(() => {
    write_history(disciplines)
    expect update_with("--only A-2 --only 'M-*' --only M-1") == CommandResult { stdout }
    expect update_with("--only ' a-\u{200b}2 ' --only 'm*\u{200b}'") == CommandResult { stdout }
    expect update_with("--only '*'") == update_with("")
  })
}

test "--only keeps back a notice whose successor isn't chosen, and says so" with scenarios {
  stdout = """

    transmittal T-3 2026-04-01 Replacements and withdrawals
    to Ann
    sheet A-2 0

    transmittal T-4 2026-04-01 Replacements and withdrawals
    to Bo
    sheet A-2 0
    notice A-1 replaced by A-2, S-1

    """
  stderr = """
    These notices are kept back, since a successor wasn't chosen:
    RECIPIENT  SHEET  HOLDS  STATUS
    Ann        A-1    1      replaced by A-2, S-1

    """
  rest = """

    transmittal T-5 2026-04-01 Replacements and withdrawals
    to Ann
    sheet S-1 0
    notice A-1 replaced by A-2, S-1

    """
  with_tool(() => {
    write_history(
      "transmittal T-1 2026-03-02; to Ann; to Bo; sheet A-1 1; split A-1 into A-2 S-1; "
        + "release A-2 0; transmittal T-2 2026-03-09; to Bo; sheet S-1 0"
    )
    expect update_with("--only 'A-*'") == CommandResult { stdout, stderr }
    write_file("new", stdout)
    expect update_with("new --only 'A-*'") == CommandResult { stderr }
    expect update_with(each("new", "new --only A-1 --only S-1")) == CommandResult { stdout: rest }
  })
}

test "two --only runs use the same number unless the first is logged, and that's then refused"
    with scenarios {
  with_tool(() => {
    write_history(
      "transmittal T-1 2026-02-02; to Ann; sheet A-1 0; sheet S-1 0; release A-1 1; release S-1 1"
    )
    write_file("one", update_with("--only A-1").stdout)
    write_file("two", update_with("--only S-1").stdout)
    expect run_command("check scheme history one two")
      == refusal("two:2: transmittal T-2 is logged twice")
  })
}

test "a bad pattern after --only is named and refused, even beside a good one" with scenarios {
  (pattern, message) = each(
    ("E-*", "\"E-*\" matches no sheet in the history"),
    ("A-", "\"A-\" matches no sheet in the history"),
    ("A-1,S-1", comma_in("A-1,S-1")),
    ("#*", remark_in("#*")),
    ("A*1", "\"A*1\" has a * that isn't at its end"),
    ("", "\"\" is empty"),
    (" ", "\" \" is empty"),
    ("A- *", "\"A- *\" has a space, but each --only takes one pattern"),
    ("A-1\u{1b}", "\"A-1\\x1b\" has a control character"),
  )
  with_tool(() => {
    write_history(disciplines)
    expect update_with("--only 'A-*' --only '{pattern}'") == refusal("--only: {message}")
  })
}

test "--only * is refused if the history has no sheets, and check has no --only" with scenarios {
  with_tool(() => {
    checked = run_command("check scheme history --only '*'")
    expect checked.exit_code == 2 and checked.stdout == ""
    write_history("distribute * to Ann")
    expect update_with("--only '*'") == refusal("--only: \"*\" matches no sheet in the history")
  })
}
