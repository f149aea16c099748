// What the commands do for someone who's on a distribution list.
import server/scenarios { CommandResult, run_command, write_file }
import ../main { with_tool, write_history }

const tender = "distribute A-* S-* to Acme Builders; distribute A-* to Beta Build; "
  + "transmittal T-01 2026-02-02 Issued for tender; to Acme Builders; to Beta Build; "
  + "sheet A-101 C; sheet S-201 B; "
  + "transmittal T-02 2026-04-01 Tender closed; to Beta Build; recall *; "
  + "distribute * for construction to Site Office; release A-101 0; release a-102 0; "
  + "release S-202 A; release M-301 0"

test "check lists the sheets that are due by a list, and nothing for a builder who lost"
    with scenarios {
  stdout = """
    RECIPIENT      SHEET  HOLDS  STATUS
    Acme Builders  A-101  C      outdated, latest is 0
    Acme Builders  a-102  -      listed, latest is 0
    Acme Builders  S-202  -      listed, latest is A
    Site Office    A-101  -      listed, latest is 0
    Site Office    a-102  -      listed, latest is 0
    Site Office    M-301  -      listed, latest is 0

    """
  with_tool(() => {
    write_history(tender)
    expect run_command("check scheme history") == CommandResult { exit_code: 1, stdout }
  })
}

test "update sends the sheets that are due by a list, and nothing to a builder who lost"
    with scenarios {
  stdout = """

    transmittal T-03 2026-06-01 Replacements and withdrawals
    to Acme Builders
    sheet A-101 0
    sheet a-102 0
    sheet S-202 A

    transmittal T-04 2026-06-01 Replacements and withdrawals
    to Site Office
    sheet A-101 0
    sheet a-102 0
    sheet M-301 0

    """
  with_tool(() => {
    write_history(tender)
    expect run_command("update scheme history --date 2026-06-01") == CommandResult { stdout }
    write_file("sent", stdout)
    expect run_command("check scheme history sent")
      == CommandResult { stdout: "Everyone is up to date.\n" }
  })
}

test "a list sends a split's successors only to those who aren't waiting for them" with scenarios {
  stdout = """

    transmittal T-2 2026-06-01 Replacements and withdrawals
    to Ann
    sheet S4 B

    transmittal T-3 2026-06-01 Replacements and withdrawals
    to Bo
    sheet S2 0
    sheet S3 A
    sheet S4 B

    """
  stderr = """
    These can't be replaced yet:
    RECIPIENT  SHEET  HOLDS  STATUS
    Ann        S1     1      waiting for S3 (still a draft)

    """
  with_tool(() => {
    write_history(
      "transmittal T-1 2026-03-02; to Ann; sheet S1 1; distribute S* to Ann; "
        + "distribute S* to Bo; split S1 into S2 S3; release S2 0; release S3 A; release S4 B"
    )
    expect run_command("update scheme history --date 2026-06-01")
      == CommandResult { exit_code: 1, stdout, stderr }
  })
}

test "a list follows a split, and one for construction leaves out new drafts" with scenarios {
  stdout = """
    RECIPIENT  SHEET  HOLDS  STATUS
    Cy         B1     A      outdated, latest is B
    Cy         C1     -      listed, latest is 0
    Ann        C1     -      listed, latest is 0
    Bo         C1     -      listed, latest is 0
    Bo         C2     -      listed, latest is A

    """
  with_tool(() => {
    write_history(
      "release A1 A; release B1 A; "
        + "transmittal T-1 2026-03-02; to Cy; sheet B1 A; distribute A1 for construction to Ann; "
        + "distribute A1 to Bo; distribute * to Cy; distribute B* C* for construction to Cy; "
        + "split A1 into C1 C2 C3; release C1 0; release C2 A; release B1 B; distribute A* to Di"
    )
    expect run_command("check scheme history") == CommandResult { exit_code: 1, stdout }
  })
}
