import ./fixtures { characters_where, hyphens }

test "a name keeps its number and its first spelling" {
  var names = Names.new()
  found = ["Émile", "Acme", "éMILE"].map(name => names.find_or_add(name))
  expect found.map(name => (name.number, name.is_new)) == [(0, true), (1, true), (0, false)]
  expect names.spellings == ["Émile", "Acme"]
  expect names.find("ACME") == 1 and names.find("Emile") is none
}

test "the hyphens count as one, and no other punctuation does" {
  for c in characters_where(
    c => c is '!'..='~' | '\u{2000}'..='\u{2300}' | '\u{fe50}'..='\u{ff0f}'
  ) {
    expect (key_of("A{c}1") == key_of("A-1")) == hyphens.has("{c}")
  }
}
