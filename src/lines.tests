import ./fixtures { history_of, scheme_of }

// Returns each word of up to three of these pieces, and whether it's fit to be listed as a name.
fn each_word() -> (Text, Bool) {
  pieces = ["", "x", "#", ",", "\u{200b}"]
  word = "{each(pieces)}{each(pieces)}{each(pieces)}7"
  (word, not word.has(',') and not word.replace("\u{200b}", "").starts_with("#"))
}

// The item is in place of the *.
const lists: List<Text> = ["*", "* K L", "K * L", "K L *"]

test "a scheme declares every word that's a name, and refuses any other, wherever it's listed" {
  (word, is_name) = each_word()
  item = each(word, "{word}..{word}")
  line = "{each("draft", "construction")} {each(lists).replace("*", item)}"
  if is_name {
    expect scheme_of(line).revision(word) is not none
  } else {
    expect scheme_of(line) fails Mistake { message, .. } and message.contains(item)
  }
}

test "a split records every word that's a name, and refuses any other, wherever it's listed" {
  (word, is_name) = each_word()
  records = "release S1 A; split S1 into {each(lists).replace("*", word)}"
  if is_name {
    expect history_of(records).sheets.spellings.has(word)
  } else {
    expect history_of(records) fails Mistake { message, .. } and message.contains(word)
  }
}

test "a line makes a new sheet just if its name can't be meant as several sheets" {
  pieces = ["", "x", "-", ",", "*", "\u{200b}"]
  name = "{each(pieces)}{each(pieces)}S{each(pieces)}{each(pieces)}"
  line = each("sheet {name} A", "release {name} A Plan", "split K into L {name}")
  records = "transmittal T1 2026-01-05; to Ann; sheet K A; {line}"
  if name.has('*') or name.has(',') {
    expect history_of(records) fails Mistake { message, .. } and message.contains(name)
  } else {
    expect history_of(records).sheets.spellings.last() == name
  }
}

test "a pattern is refused just if it isn't fit to be listed, or has a * before its end" {
  pieces = ["", "x", "#", ",", "*", "\u{200b}"]
  word = "{each(pieces)}{each(pieces)}{each(pieces)}{each("7", "*", "*\u{200b}")}"
  visible = word.replace("\u{200b}", "")
  patterns = each(lists).replace("*", word)
  line = each("recall {patterns}", "recall *; distribute {patterns} to Ann")
  name = word.replace("*", "7").replace(",", "")
  records = "release K A; release L A; transmittal T1 2026-01-05; to Ann; sheet {name} A; {line}"
  if visible.has(',') or visible.starts_with("#") or visible[..visible.size - 1].has('*') {
    expect history_of(records) fails Mistake { message, .. } and message.contains(word)
  } else {
    history = history_of(records)
    expect history.holdings[0].sheets.is_empty()
    expect history.lists.any((_, list) => list.sheets.has(2)) == line.ends_with("Ann")
  }
}

test "a sheet's title is refused just if the whole of it is a revision" {
  revisions = ["A", "Z", "0", "99"]
  words = revisions[..] + ["a", "07", "100", "A..Z", "Plan"]
  title = each(each(words), "{each(words)} {each(words)}")
  rest = "SK {each("B", "11")} {title}"
  records = "transmittal T1 2026-01-05; to Ann; sheet S1 A; {each("sheet", "release")} {rest}"
  if revisions.has(title) {
    expect history_of(records) fails Mistake { message, .. } and message.contains(rest)
  } else {
    expect history_of(records).sheets.spellings == ["S1", "SK"]
  }
}

test "any word may be in a comment, a recipient's name, a title or a reason" {
  (word, _) = each_word()
  title = if word == "7" { "Level 7" } else { word }  // A revision alone isn't a sheet's title.
  history = history_of(
    "# {word}; release S1 A {title}; withdraw S1; "
      + "transmittal T1 2026-01-05 {word}; to {word}; sheet S2 A {title}; notice S1 {word}"
  )
  expect history.recipients.spellings == [word] and history.sheets.spellings == ["S1", "S2"]
  expect scheme_of("# {word}").is_empty()
}
