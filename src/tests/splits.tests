// What the commands do about a split: when it waits, and what's owed after its notice.
import server/scenarios { CommandResult, run_command, write_file }
import ../main { update_with, with_tool, write_history }

// Dee holds a draft of S1, Ann and Cy an earlier construction revision, and Bo its last.
const split_after_revision = "transmittal T-1 2026-01-05; to Dee; sheet S1 A; "
  + "transmittal T-2 2026-02-02; to Ann; to Cy; sheet S1 1; sheet G1 9; "
  + "transmittal T-3 2026-03-02; to Bo; sheet S1 2; sheet G1 10; "
  + "split S1 into S2 S3; release S2 0; release S3 A"

const acme_waits = """
  RECIPIENT  SHEET  HOLDS  STATUS
  Acme       A-3    B      waiting for A-3 (still a draft)

  """

// Expects Acme to hold draft B of A-3 and be sent nothing, until A-3 is for construction.
fn expect_wait_for_construction(files: Str) {
  stderr = "These can't be replaced yet:\n{acme_waits}"
  for release in ["", "release A-3 C"] {
    write_file("later", release)
    expect run_command("check --all scheme {files} later")
      == CommandResult { exit_code: 1, stdout: acme_waits }
    expect run_command("update scheme {files} later") == CommandResult { exit_code: 1, stderr }
  }

  write_file("later", "release A-3 0")
  approved = run_command("update scheme {files} later")
  expect approved.exit_code == 0 and approved.stdout.ends_with("\nto Acme\nsheet A-3 0\n")
  write_file("last", approved.stdout)
  expect run_command("check scheme {files} later last")
    == CommandResult { stdout: "Everyone is up to date.\n" }
}

test "update sends a split that was waiting, once its last successor is approved" with scenarios {
  with_tool(() => {
    write_file("sent", run_command("update scheme history").stdout + "release S-203 0\n")
    stdout = """

      transmittal T-0046 2026-12-01 Replacements and withdrawals
      to Northern Steel
      sheet S-202 0
      sheet S-203 0
      notice S-201 replaced by S-202, S-203

      """
    expect run_command("update scheme history sent --date 2026-12-01") == CommandResult { stdout }
  })
}

test "successors are followed through later splits, and sent once to whoever lacks them"
    with scenarios {
  stdout = """

    transmittal T-3 2026-04-01 Replacements and withdrawals
    to Ann
    sheet S4 0
    sheet S5 0
    notice S1 replaced by S4, S5
    notice S2 replaced by S4, S5

    transmittal T-4 2026-04-01 Replacements and withdrawals
    to Bo
    sheet S5 0
    notice S1 replaced by S4, S5
    notice S2 replaced by S4, S5

    """
  with_tool(() => {
    write_history(
      "transmittal T-1 2026-02-02; to Ann; to Bo; sheet S1 1; sheet S2 1; "
        + "transmittal T-2 2026-02-03; to Bo; sheet S4 0; split S1 into S3 S4; "
        + "split S2 into S4 S5; split S3 into S5 S6; withdraw S6; release S5 0"
    )
    expect update_with("") == CommandResult { stdout }
  })
}

test "check says who's behind on a sheet whose split is waiting" with scenarios {
  stdout = """
    RECIPIENT  SHEET  HOLDS  STATUS
    Dee        S1     A      replaced by S2, S3
    Ann        S1     1      outdated, latest is 2; waiting for S3 (still a draft)
    Ann        G1     9      outdated, latest is 10
    Cy         S1     1      outdated, latest is 2; waiting for S3 (still a draft)
    Cy         G1     9      outdated, latest is 10
    Bo         S1     2      waiting for S3 (still a draft)

    """
  with_tool(() => {
    write_history(split_after_revision)
    expect run_command("check scheme history") == CommandResult { exit_code: 1, stdout }
  })
}

test "update sends a split sheet's last revision during the wait, and its successors afterwards"
    with scenarios {
  stdout = """

    transmittal T-4 2026-04-01 Replacements and withdrawals
    to Dee
    sheet S2 0
    sheet S3 A
    notice S1 replaced by S2, S3

    transmittal T-5 2026-04-01 Replacements and withdrawals
    to Ann
    to Cy
    sheet S1 2
    sheet G1 10

    """
  behind = """
    These can't be replaced yet:
    RECIPIENT  SHEET  HOLDS  STATUS
    Ann        S1     1      outdated, latest is 2; waiting for S3 (still a draft)
    Cy         S1     1      outdated, latest is 2; waiting for S3 (still a draft)
    Bo         S1     2      waiting for S3 (still a draft)

    """
  caught_up = """
    RECIPIENT  SHEET  HOLDS  STATUS
    Ann        S1     2      waiting for S3 (still a draft)
    Cy         S1     2      waiting for S3 (still a draft)
    Bo         S1     2      waiting for S3 (still a draft)

    """
  successors = """

    transmittal T-6 2026-05-04 Replacements and withdrawals
    to Dee
    sheet S3 0

    transmittal T-7 2026-05-04 Replacements and withdrawals
    to Ann
    to Cy
    to Bo
    sheet S2 0
    sheet S3 0
    notice S1 replaced by S2, S3

    """
  with_tool(() => {
    write_history(split_after_revision)
    expect run_command("update scheme history --date 2026-04-01")
      == CommandResult { exit_code: 1, stdout, stderr: behind }

    write_file("new", stdout)
    expect run_command("check scheme history new")
      == CommandResult { exit_code: 1, stdout: caught_up }
    expect run_command("update scheme history new")
      == CommandResult { exit_code: 1, stderr: "These can't be replaced yet:\n{caught_up}" }

    write_file("none", "")
    write_file("later", "release S3 0\n")
    expect run_command("update scheme history new none later --date 2026-05-04")
      == CommandResult { stdout: successors }
  })
}

test "a split sheet's last draft doesn't go to someone who gave up a construction drawing for it"
    with scenarios {
  stdout = "\ntransmittal T-4 2026-04-01 Replacements and withdrawals\nto Bo\nsheet S2 B\n"
  stderr = """
    These can't be replaced yet:
    RECIPIENT  SHEET  HOLDS  STATUS
    Ann        S2     A      waiting for S3 (still a draft), S4 (no revision yet)
    Cy         S2     -      waiting for S3 (still a draft), S4 (no revision yet)
    Bo         S2     A      outdated, latest is B; waiting for S4 (no revision yet)

    """
  with_tool(() => {
    write_history(
      "transmittal T-1 2026-01-05; to Ann; to Cy; sheet S1 1; split S1 into S2; "
        + "transmittal T-2 2026-02-02; to Ann; to Bo; sheet S2 A; "
        + "transmittal T-3 2026-02-03; to Ann; to Cy; notice S1; "
        + "release S2 B; split S2 into S3 S4; release S3 A"
    )
    expect run_command("update scheme history --date 2026-04-01")
      == CommandResult { exit_code: 1, stdout, stderr }
  })
}

test "a last draft is still held back if an old one is sent again after the sheet's own notice"
    with scenarios {
  stderr = """
    These can't be replaced yet:
    RECIPIENT  SHEET  HOLDS  STATUS
    Ann        S2     A      waiting for S3 (no revision yet)
    Ann        S3     -      waiting for S3 (no revision yet)

    """
  with_tool(() => {
    write_history(
      "transmittal T-1 2026-01-05; to Ann; sheet S1 1; split S1 into S2; release S2 B; "
        + "transmittal T-2 2026-02-02; to Ann; notice S1; split S2 into S3; "
        + "transmittal T-3 2026-02-03; to Ann; notice S2; "
        + "transmittal T-4 2026-02-04; to Ann; sheet S2 A"
    )
    expect run_command("update scheme history") == CommandResult { exit_code: 1, stderr }
  })
}

test "check lists the successors that a notice went without" with scenarios {
  stdout = """
    RECIPIENT  SHEET  HOLDS  STATUS
    Ann        S2     -      never sent, latest is 0
    Ann        S3     -      waiting for S3 (still a draft)
    Ann        S4     -      waiting for S4 (no revision yet)

    """
  with_tool(() => {
    write_history("transmittal T1 2026-01-05; to Ann; sheet S1 2; split S1 into S2 S3 S4")
    write_file("more", "release S2 0\nrelease S3 A\ntransmittal T2 2026-01-06\nto Ann\nnotice S1")
    expect run_command("check scheme history more") == CommandResult { exit_code: 1, stdout }
  })
}

test "a draft isn't sent to someone who's owed that sheet for construction" with scenarios {
  waiting = """
    RECIPIENT  SHEET  HOLDS  STATUS
    Acme       A-2    A      waiting for A-3 (still a draft)
    Acme       A-3    -      waiting for A-3 (still a draft)

    """
  with_tool(() => {
    write_history(
      "transmittal T1 2026-01-05; to Acme; sheet A-1 2; sheet A-2 A; "
        + "split A-1 into A-3; release A-3 B; "
        + "transmittal T2 2026-01-06; to Acme; notice A-1; split A-2 into A-3"
    )
    expect run_command("check scheme history") == CommandResult { exit_code: 1, stdout: waiting }
    expect run_command("update scheme history")
      == CommandResult { exit_code: 1, stderr: "These can't be replaced yet:\n{waiting}" }

    write_file("later", "release A-3 0")
    approved = run_command("update scheme history later")
    expect approved.exit_code == 0
    expect approved.stdout.ends_with("\nto Acme\nsheet A-3 0\nnotice A-2 replaced by A-3\n")

    // If the draft goes out by hand, only the notice for the other draft is left to send.
    write_file("by_hand", "transmittal T3 2026-01-07\nto Acme\nsheet A-3 B")
    sent = run_command("update scheme history by_hand")
    expect sent.exit_code == 1 and sent.stdout.ends_with("\nto Acme\nnotice A-2 replaced by A-3\n")
    write_file("sent", sent.stdout)
    expect_wait_for_construction("history by_hand sent")
  })
}

test "a draft that's logged with a construction drawing's notice doesn't replace it"
    with scenarios {
  contents = each("notice A-1; sheet A-3 B", "sheet A-3 B; notice A-1")
  with_tool(() => {
    write_history(
      "transmittal T1 2026-01-05; to Acme; sheet A-1 2; split A-1 into A-3; "
        + "transmittal T2 2026-01-06; to Acme; {contents}"
    )
    expect_wait_for_construction("history")
  })
}

test "of two who get the same draft and notice, only the one who built from the sheet waits"
    with scenarios {
  stdout = """
    RECIPIENT  SHEET  HOLDS  STATUS
    Ann        A-2    B      waiting for A-2 (still a draft)
    Bo         A-2    B      current

    """
  with_tool(() => {
    write_history(
      "transmittal T-1 2026-02-02; to Ann; sheet A-1 2; "
        + "transmittal T-2 2026-02-03; to Bo; sheet A-1 A; split A-1 into A-2; "
        + "transmittal T-3 2026-03-02; to Ann; to Bo; sheet A-2 B; notice A-1"
    )
    expect run_command("check scheme history --all") == CommandResult { exit_code: 1, stdout }
  })
}

test "the wait for a construction drawing outlasts a split of the draft" with scenarios {
  with_tool(() => {
    write_history(
      "transmittal T1 2026-01-05; to Acme; sheet A-1 2; split A-1 into A-2; "
        + "transmittal T2 2026-01-06; to Acme; sheet A-2 A; notice A-1; split A-2 into A-3; "
        + "transmittal T3 2026-01-07; to Acme; sheet A-3 B; notice A-2"
    )
    expect_wait_for_construction("history")
  })
}
