import unicode
import ./fixtures { characters_where, history_of, hyphens, update_after }

fn two_after(labels: Str) -> Text {
  var used = Names.new()
  for label in labels.words() { used.find_or_add(label) }
  next_numbers(used, 2).join(" ")
}

test "new transmittals carry on from the highest number in the latest style" {
  expect two_after("T-0041 T-0042") == "T-0043 T-0044"
  expect two_after("8") == "9 10"
  expect two_after("t-9 T-5") == "T-10 T-11"
  expect two_after("OLD-900 2026/7 2026/7a") == "2026/8 2026/9"
  expect two_after("first second") == "T-1 T-2"
}

test "numbers carry on from the highest whatever their hyphens, spelled as the last was" {
  (first, last) = (each(hyphens), each(hyphens))
  expect two_after("T{first}9 T{last}5") == "T{last}10 T{last}11"
}

test "a number that's too long for an Int is never repeated" {
  expect two_after("1000000000000000000 999999999999999999")
    == "1000000000000000001 1000000000000000002"
}

const invisible_characters = characters_where(unicode.is_default_ignorable)

// Each ~ stands for a character that can't be seen. Names are first spelled without one, so that
// they're printed the same.
test "records that look the same get the same transmittals" {
  records = """
    transmittal T-1 2026-01-05; to Émile Roy; to Bo; sheet S1 9; sheet S2 1; sheet S3 1; sheet S4 1
    release S5 0; release ~S1 10; withdraw S~2; split S3~ into S~5~ ~~S4
    transmittal ~T-~9~ 2026-01-06; to ~ E~\u{301}mile~ ~ Roy ~; sheet S1~ 10; notice ~S2
    transmittal T~-5 2026-01-07; to B~o; sheet ~S5 0
    """
  expected = update_after(records.replace("~", ""))
  expect expected.starts_with("\ntransmittal T-10 ")
  for invisible in invisible_characters {
    expect update_after(records.replace("~", "{invisible}")) == expected
  }
}

// Expects the records, with this word in their names, to be settled by the text that's written.
fn expect_read_back(word: Str) {
  // A sheet's name can't have a * or a comma, and a successor's can't begin with # either.
  sheet = word.replace("*", "").replace(",", "")
  successor = "{sheet.trim_prefix("#")}2"
  records = """
    transmittal {word} 2026-01-05; to {word}; to Bo {word}; sheet {sheet} 9; sheet {sheet}1 1
    release {sheet} 10; split {sheet}1 into {successor}; release {successor} 0
    """
  history = history_of(records + update_after(records))
  expect history.transmittals.spellings.size == 2 and history.holdings.size == 2
  for holdings in history.holdings { expect holdings.sheets.keys().sorted() == [0, 2] }

  expect report.findings(history, :outstanding, :all).is_empty()
}

test "transmittals read back when a name looks like part of the format" {
  expect_read_back(each("#", "to", "into", "sheet", "10", "A,", "0..9", "-", "\u{feff}Σ", "İ"))
}

test "transmittals read back whatever is in their names" (text: Text) {
  // These would end a word or a line, or be refused.
  word = text.char_list().filter(c => not (c.is_space() or c == ';' or "{c}".has_controls()))
  expect_read_back("x{word.map(c => "{c}").join("")}")
}
