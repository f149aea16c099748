// Slips in a line that would give a wrong answer if they were let through.
import server/scenarios { CommandResult, run_command, write_file }
import ../main { comma_in, refusal, remark_in, unknown_in_recall, with_tool, write_history }

test "a remark after the scheme's revisions is refused" with scenarios {
  with_tool(() => {
    write_file("scheme", "draft A..H J..N P..Z # no I or O\nconstruction 0..99\n")
    write_history("transmittal T-1 2026-01-05; to Ann; sheet S1 I; release S1 J")
    expect run_command("check scheme history") == refusal("scheme:1: {remark_in("#")}")
  })
}

test "a comma between a split's successors is refused" with scenarios {
  with_tool(() => {
    write_history(
      "transmittal T-1 2026-01-05 Plans, set # 1; to Site office # 2, north; "
        + "sheet S1 1 Plan, level # 1; split S1 into S2, S3; release S2 0; release S3 0"
    )
    expect run_command("update scheme history --date 2026-04-01")
      == refusal("history:4: {comma_in("S2,")}")
  })
}

test "a release of a pattern or of a list of sheets is refused" with scenarios {
  (name, mark) = each(("A-*", "*"), ("A-101,A-102", "comma"))
  with_tool(() => {
    write_history("transmittal T-1 2026-02-02; to Ann; sheet A-101 9; release {name} 10")
    expect run_command("check scheme history")
      == refusal("history:4: \"{name}\" has a {mark}, but has to be the name of one sheet")
  })
}

test "a space in a sheet's name is refused where it leaves a revision for the title"
    with scenarios {
  with_tool(() => {
    write_history("transmittal T-1 2026-02-02; to Ann; sheet SK 11 2; release SK 11 3")
    expect run_command("check scheme history") == refusal(
      "history:3: \"SK 11 2\" has the revision 2 as its title, "
        + "but a sheet's name can't have a space"
    )
  })
}

test "a pattern with a * inside it is refused" with scenarios {
  with_tool(() => {
    write_history("release A-101 0; distribute S-* A-*1 to Ann")
    expect run_command("update scheme history --date 2026-06-01")
      == refusal("history:2: \"A-*1\" has a * that isn't at its end")
  })
}

test "for construction after the recipient is refused" with scenarios {
  with_tool(() => {
    write_history("release A-1 A; distribute A-* to Ann for construction")
    expect run_command("update scheme history --date 2026-12-01") == refusal(
      "history:2: \"A-* to Ann for construction\" ends with \"for construction\", "
        + "but those words belong before \"to\""
    )
  })
}

test "a recall of a mistyped sheet is refused" with scenarios {
  with_tool(() => {
    write_history(
      "transmittal T-1 2026-03-02; to Ann; sheet A-101 1; "
        + "transmittal T-2 2026-03-09; to Ann; recall A-1O1"
    )
    expect run_command("check scheme history")
      == refusal("history:6: no earlier line has the sheet A-1O1")
  })
}

test "a recall from a mistyped recipient is refused at the line that names them" with scenarios {
  with_tool(() => {
    write_history(
      "distribute * to Acme Ltd; release S1 1; transmittal T-1 2026-02-02; to Acme Ltd.; recall *"
    )
    expect run_command("update scheme history --date 2026-12-01")
      == refusal("history:4: {unknown_in_recall("Acme Ltd.")}")
  })
}

test "a recall needs known recipients, unless its transmittal has a sheet line" with scenarios {
  // Ann is always known, Cy never is, and Bo is if this names him.
  earlier = each("# to Bo", "distribute X* to BO", "transmittal T2 2026-01-05; to bo; notice S2")
  recipients = each("Bo", "Ann Bo Bo", "Bo Cy Ann", "Cy Bo").split_text(" ")
  ending = each("", "distribute * to Cy", "transmittal T4 2026-01-05; to Bo; to Cy; sheet S1 A")
  with_tool(() => {
    start = "transmittal T1 2026-01-05; to Ann; sheet S1 A; sheet S2 A; withdraw S2; {earlier}; "
      + "transmittal T3 2026-01-05; # A comment counts as a line.; "
    unknown = recipients.find_where(name => name == "Cy" or (name == "Bo" and earlier == "# to Bo"))
    kinds = ["recall *", "recall X* S1", "notice S2", "sheet S1 A"]
    for first in kinds {
      for second in kinds {
        contents = Set.of([first, second]).keys().join("; ")
        write_history("{start}to {recipients.join("; to ")}; {contents}; {ending}")
        found = run_command("check scheme history")
        if contents.contains("recall") and not contents.contains("sheet") and unknown is some(at) {
          line_number = start.count("; ") + 1 + at
          expect found == refusal("history:{line_number}: {unknown_in_recall(recipients[at])}")
        } else {
          expect found.exit_code < 2 and found.stderr == ""
        }
      }
    }
  })
}

test "records that only resemble a slip are accepted" with scenarios {
  stdout = """
    RECIPIENT                SHEET  HOLDS  STATUS
    Centre for Construction  A-1    -      listed, latest is 1
    Centre for Construction  A-2    -      listed, latest is 0
    Bo, Cy                   A-2    0      current
    Di                       A-2    0      current

    """
  with_tool(() => {
    write_history(
      "distribute A-* to Centre for Construction; "
        + "transmittal T-1 2026-03-02; to Bo, Cy; sheet A-1 1 2 bed flats, type *; "
        + "transmittal T-2 2026-02-02; to Centre for Construction; recall S*"
    )
    write_file(
      "more",
      "transmittal T-3 2026-02-02\nto Bo, Cy\nto Di\nrecall A-1\nsheet A-2 0 100\n",
    )
    expect run_command("check scheme history more --all") == CommandResult { exit_code: 1, stdout }
  })
}
