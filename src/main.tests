// Runs the real main on a simulated machine. The command line is tested here, and each other topic
// has a file in tests/ that uses these helpers.
import random
import time
import server/scenarios { CommandResult, run_command, start_command, write_file }
import ./fixtures { example_history, example_scheme, hyphens }
import ./model { Model }

// The machine starts with the example's two files.
pub fn with_tool(scene: fn()) {
  scenarios.run(main, autostart: false, () => {
    write_file("scheme", example_scheme)
    write_file("history", example_history)
    scene()
  })
}

// Replaces the history. A semicolon ends a line.
pub fn write_history(text: Str) { write_file("history", text.replace("; ", "\n")) }

pub fn refusal(message: Str) -> CommandResult {
  CommandResult { exit_code: 2, stderr: "drawings: {message}\n" }
}

// The arguments may be more history files, or options.
pub fn update_with(arguments: Str) -> CommandResult {
  run_command("update scheme history {arguments} --date 2026-04-01")
}

pub fn remark_in(word: Str) -> Text {
  "\"{word}\" begins with #, but a comment needs a line of its own"
}

pub fn comma_in(word: Str) -> Text {
  "\"{word}\" has a comma, but only spaces may separate a list"
}

test "check lists the example's outdated drawings" with scenarios {
  stdout = """
    RECIPIENT       SHEET  HOLDS  STATUS
    City Planning   A-101  B      outdated, latest is 10
    City Planning   A-102  A      replaced by A-102a, A-102b
    Acme Builders   A-101  9      outdated, latest is 10
    Acme Builders   A-102  1      replaced by A-102a, A-102b
    Acme Builders   A-105  0      withdrawn
    Site Office     A-101  9      outdated, latest is 10
    Site Office     A-102  1      replaced by A-102a, A-102b
    Site Office     A-105  0      withdrawn
    Northern Steel  S-201  2      waiting for S-203 (still a draft)

    """
  with_tool(() => {
    expect run_command("check scheme history") == CommandResult { exit_code: 1, stdout }
  })
}

test "check lists current drawings only when asked" with scenarios {
  with_tool(() => {
    write_history("transmittal T1 2026-01-05; to Ann; sheet S1 2; release S1 C")
    expect run_command("check scheme history")
      == CommandResult { stdout: "Everyone is up to date.\n" }
    expect run_command("check --all scheme history").stdout
      == "RECIPIENT  SHEET  HOLDS  STATUS\nAnn        S1     2      current\n"
    expect run_command("check --all scheme history").exit_code == 0
  })
}

test "update writes the example's transmittals, and has no more once they're logged"
    with scenarios {
  stdout = """

    transmittal T-0044 2026-11-02 Replacements and withdrawals
    to City Planning
    sheet A-101 10
    sheet A-102a 0
    sheet A-102b 0
    notice A-102 replaced by A-102a, A-102b

    transmittal T-0045 2026-11-02 Replacements and withdrawals
    to Acme Builders
    to Site Office
    sheet A-101 10
    sheet A-102a 0
    sheet A-102b 0
    notice A-102 replaced by A-102a, A-102b
    notice A-105 withdrawn

    """
  stderr = """
    These can't be replaced yet:
    RECIPIENT       SHEET  HOLDS  STATUS
    Northern Steel  S-201  2      waiting for S-203 (still a draft)

    """
  with_tool(() => {
    expect run_command("update scheme history --date 2026-11-02")
      == CommandResult { exit_code: 1, stdout, stderr }
    write_file("history", concat([example_history.trim_end(), stdout]))
    expect run_command("update scheme history") == CommandResult { exit_code: 1, stderr }
  })
}

test "both commands print what the model does, and exit as it does" (seed: u64) with scenarios {
  has_lists = each(false, true)
  with_tool(() => {
    var rng = random.new(seed), firm = Model.new(edit rng, has_lists)
    for _ in 0..6 {
      for _ in 0..rng.below(12) { firm.act(edit rng) }
      output = firm.expect_commands()
      if rng.below(3) == 0 { firm.log(output) }
    }
  })
}

test "--only sends what the model does, and the rest then leaves all as one update would" (
  seed: u64,
) with scenarios {
  has_lists = each(false, true)
  with_tool(() => {
    var rng = random.new(seed), firm = Model.new(edit rng, has_lists)
    for _ in 0..3 {
      for _ in 0..rng.below(16) { firm.act(edit rng) }
      firm.expect_staged_updates(edit rng)
    }
  })
}

test "update names just the recalled revisions that the model sends in place of earlier ones" (
  seed: u64,
) with scenarios {
  with_tool(() => {
    var rng = random.new(seed), firm = Model.new(edit rng, has_lists: true)
    for _ in 0..3 {
      for _ in 0..rng.below(16) {
        if rng.below(3) == 0 { firm.swap_drawing(edit rng) } else { firm.act(edit rng) }
      }

      firm.expect_staged_updates(edit rng)
    }
  })
}

test "transmittals are dated today in the user's time zone" with scenarios {
  with_tool(() => {
    for (setting, offset) in [("EAST-12", 12h), ("WEST12", -12h)] {
      expect run_command("TZ={setting} update scheme history").stdout
        .starts_with("\ntransmittal T-0044 {time.date(Clock.now() + offset)} ")
    }

    expect run_command("TZ=Nowhere update scheme history").exit_code == 2
    expect run_command("update scheme history --date 2026-02-30").exit_code == 2
  })
}

test "a sheet's name that's pasted with a zero-width space is the same sheet" with scenarios {
  stdout = "RECIPIENT  SHEET  HOLDS  STATUS\nAnn        S1     9      outdated, latest is 10\n"
  with_tool(() => {
    write_history("transmittal T1 2026-01-05; to Ann; sheet S1 9; release S1\u{200b} 10")
    expect run_command("check scheme history") == CommandResult { exit_code: 1, stdout }
  })
}

test "a sheet's name that's pasted with a non-breaking hyphen is the same sheet" with scenarios {
  stdout = "RECIPIENT  SHEET  HOLDS  STATUS\nAnn        A-101  9      outdated, latest is 10\n"
  with_tool(() => {
    write_history("transmittal T-1 2026-02-02; to Ann; sheet A-101 9; release A\u{2011}101 10")
    expect run_command("check scheme history") == CommandResult { exit_code: 1, stdout }
  })
}

test "hyphens match in every kind of name and pattern, and are printed as first spelled"
    with scenarios {
  stdout = "\ntransmittal T-8 2026-04-01 Replacements and withdrawals\n"
    + "to Smith-Jones\nsheet A-101 10\nsheet A\u{2212}102 1\n"
  with_tool(() => {
    write_history(
      "transmittal T-7 2026-02-02; to Smith-Jones; sheet A-101 9; sheet S-1 0; "
        + "transmittal T\u{2011}5 2026-02-03; to Smith\u{2013}Jones; sheet A\u{2212}102 0; "
        + "transmittal T-6 2026-02-04; to Smith\u{2014}Jones; recall S\u{2010}*; "
        + "release A\u{2011}101 10; release A-102 1; release S-1 1"
    )
    expect update_with("--only 'A\u{2012}*' --only S\u{2015}1") == CommandResult { stdout }
  })
}

// Puts a hyphen in each of the model's names and patterns, drawing each one from these.
fn hyphenated(text: Str, choices: [Text], edit rng: random.Rng) -> Text {
  var spelled = ""
  for c in text.replace("T-", "T").chars {
    spelled.push_char(c)
    if c is 'P' | 'S' | 'T' { spelled.add(choices[rng.below(choices.size)]) }
  }

  spelled
}

fn with_plain_hyphens(take result: CommandResult) -> CommandResult {
  for hyphen in hyphens {
    result.stdout = result.stdout.replace(hyphen, "-")
    result.stderr = result.stderr.replace(hyphen, "-")
  }

  result
}

test "swapping hyphens in names and patterns changes only how they're spelled" (seed: u64)
    with scenarios {
  with_tool(() => {
    var rng = random.new(seed), firm = Model.new(edit rng, has_lists: true)
    for _ in 0..rng.below(30) { firm.act(edit rng) }

    // Sometimes a number is logged twice.
    records = firm.text + if rng.below(8) == 0 { "transmittal T-1 2026-01-05\n" } else { "" }
    write_file("scheme", model.scheme_text)
    for options in ["check --all", "update", "update --only S0 --only 'S1*'"] {
      write_file("history", hyphenated(records, ["-"], edit rng))
      expected = run_command("{hyphenated(options, ["-"], edit rng)} scheme history")
      write_file("history", hyphenated(records, hyphens, edit rng))
      found = run_command("{hyphenated(options, hyphens, edit rng)} scheme history")
      expect with_plain_hyphens(found) == expected
    }
  })
}

test "a mistake is reported with its file and line, and nothing is printed" with scenarios {
  with_tool(() => {
    expect run_command("check scheme x") == refusal("x: no such file or folder")
    expect run_command("check history scheme")
      == refusal("history:1: expected draft or construction, but found transmittal")
    write_file("more", "# Typed by hand\n\nrelease A-101 I\n")
    expect run_command("check scheme history more")
      == refusal("more:3: revision I isn't in the scheme")
    write_file("more", "transmittal T9 2026-01-05\nto Ann\n")
    expect run_command("check scheme more history")
      == refusal("more: transmittal T9 ends with no sheets or notices")
    write_file("scheme", "")
    expect run_command("check scheme history") == refusal("scheme: the scheme has no revisions")
    expect run_command("check scheme").exit_code == 2
  })
}

test "a reader that goes away ends the tool with 141" with scenarios {
  with_tool(() => {
    process = start_command("check scheme history")
    process.close_output()
    expect process.wait_for_exit(1m) == 141
  })
}
