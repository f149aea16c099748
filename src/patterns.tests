const sheet_names = [
  "A-1",
  "a-10",
  "A-",
  "BA-1",
  "É1",
  "E\u{301}2",
  "E3",
  "\u{200b}A\u{200b}-2",
  "ΟΣΑ",
]

// Expects the same matches wherever the pattern is first used among the sheets.
fn expect_matches(word: Str, expected: List<SheetId>) {
  for first_use in 0..=sheet_names.size {
    var sheets = Names.new(), matcher = Matcher.new()
    for at, name in sheet_names {
      if at == first_use { _ = matcher.pattern(word, sheets) }
      number = sheets.find_or_add(name).number
      matcher.add_sheet(SheetId(number), sheets.key(number))
    }

    expect matcher.pattern(word, sheets)?.sheets == expected
  }
}

test "a beginning matches as names do, both earlier sheets and later ones" {
  expect_matches("*", [0, 1, 2, 3, 4, 5, 6, 7, 8])
  expect_matches(each("A-*", "a-*", "a\u{200b}-*\u{200b}"), [0, 1, 2, 7])
  expect_matches("A-1*", [0, 1])
  expect_matches(each("é*", "E\u{301}*"), [4, 5])
  expect_matches("E*", [6])
  expect_matches("ος*", [8])
  expect_matches("A-100*", [])
}

test "a pattern with no * matches just the sheet of that name, and has to be one" {
  var sheets = Names.new(), matcher = Matcher.new()
  for name in sheet_names { sheets.find_or_add(name) }
  expect matcher.pattern("a-1", sheets) == Pattern { sheets: [0] }
  expect matcher.pattern("A", sheets) is none
}

expect beginning_of("A-1") is none
expect beginning_of("A-*1") fails Mistake { message: "\"A-*1\" has a * that isn't at its end", .. }
