// Names that are pasted with another hyphen, or with a character that can't be seen.
import random
import server/scenarios { CommandResult, run_command, write_file }
import ../fixtures { hyphens }
import ../main { update_with, with_tool, write_history }
import ./model
import ./random_histories { Firm }

// Puts a hyphen in each of the model's names and patterns, drawing each one from these.
fn hyphenated(text: Str, choices: [Text], edit rng: random.Rng) -> Text {
  var spelled = ""
  for c in text.replace("T-", "T").chars {
    spelled.push_char(c)
    if c is 'P' | 'S' | 'T' { spelled.add(choices[rng.below(choices.size)]) }
  }

  spelled
}

fn with_plain_hyphens(take result: CommandResult) -> CommandResult {
  for hyphen in hyphens {
    result.stdout = result.stdout.replace(hyphen, "-")
    result.stderr = result.stderr.replace(hyphen, "-")
  }

  result
}

test "a sheet's name that's pasted with a zero-width space is the same sheet" with scenarios {
  stdout = "RECIPIENT  SHEET  HOLDS  STATUS\nAnn        S1     9      outdated, latest is 10\n"
  with_tool(() => {
    write_history("transmittal T1 2026-01-05; to Ann; sheet S1 9; release S1\u{200b} 10")
    expect run_command("check scheme history") == CommandResult { exit_code: 1, stdout }
  })
}

test "a sheet's name that's pasted with a non-breaking hyphen is the same sheet" with scenarios {
  stdout = "RECIPIENT  SHEET  HOLDS  STATUS\nAnn        A-101  9      outdated, latest is 10\n"
  with_tool(() => {
    write_history("transmittal T-1 2026-02-02; to Ann; sheet A-101 9; release A\u{2011}101 10")
    expect run_command("check scheme history") == CommandResult { exit_code: 1, stdout }
  })
}

test "hyphens match in every kind of name and pattern, and are printed as first spelled"
    with scenarios {
  stdout = "\ntransmittal T-8 2026-04-01 Replacements and withdrawals\n"
    + "to Smith-Jones\nsheet A-101 10\nsheet A\u{2212}102 1\n"
  with_tool(() => {
    write_history(
      "transmittal T-7 2026-02-02; to Smith-Jones; sheet A-101 9; sheet S-1 0; "
        + "transmittal T\u{2011}5 2026-02-03; to Smith\u{2013}Jones; sheet A\u{2212}102 0; "
        + "transmittal T-6 2026-02-04; to Smith\u{2014}Jones; recall S\u{2010}*; "
        + "release A\u{2011}101 10; release A-102 1; release S-1 1"
    )
    expect update_with("--only 'A\u{2012}*' --only S\u{2015}1") == CommandResult { stdout }
  })
}

test "swapping hyphens in names and patterns changes only how they're spelled" (seed: u64)
    with scenarios {
  with_tool(() => {
    var rng = random.new(seed), firm = Firm.new(edit rng, has_lists: true)
    for _ in 0..rng.below(30) { firm.act(edit rng) }

    // Sometimes a number is logged twice.
    records = firm.model.text + if rng.below(8) == 0 { "transmittal T-1 2026-01-05\n" } else { "" }
    write_file("scheme", model.scheme_text)
    for options in ["check --all", "update", "update --only S0 --only 'S1*'"] {
      write_file("history", hyphenated(records, ["-"], edit rng))
      expected = run_command("{hyphenated(options, ["-"], edit rng)} scheme history")
      write_file("history", hyphenated(records, hyphens, edit rng))
      found = run_command("{hyphenated(options, hyphens, edit rng)} scheme history")
      expect with_plain_hyphens(found) == expected
    }
  })
}
