import ./fixtures { characters_where, hyphens }

test "a name keeps its number and its first spelling" {
  var names = Names.new()
  expect ["Émile", "Acme", "éMILE"].map(name => names.find_or_add(name)) == [0, 1, 0]
  expect names.spellings == ["Émile", "Acme"]
  expect names.find("ACME") == 1 and names.find("Emile") is none
}

test "the hyphens count as one, and no other punctuation does" {
  for c in characters_where(
    c => c is '!'..='~' | '\u{2000}'..='\u{2300}' | '\u{fe50}'..='\u{ff0f}'
  ) {
    expect (key_of("A{c}1") == key_of("A-1")) == hyphens.has("{c}")
  }
}
