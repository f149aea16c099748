// Numbers the names of sheets, recipients or transmittals, from 0 in the order that they appear.
import unicode

// People type these names, so case doesn't count. Each is shown as it was first spelled.
pub type Names { numbers: Map<Text, Size> = Map(), pub readonly spellings: List<Text> = [] }

pub fn Names.new() -> Names { Names {} }

pub fn Names.find(self, name: Str) -> Size? { @numbers.get(unicode.name_key(name)) }

pub fn Names.find_or_add(edit self, name: Str) -> ignorable Size {
  number = @numbers.get_or_insert(unicode.name_key(name), @spellings.size)
  if number == @spellings.size { @spellings.push(name) }
  number
}

test "a name keeps its number and its first spelling" {
  var names = Names.new()
  expect ["Émile", "Acme", "éMILE"].map(name => names.find_or_add(name)) == [0, 1, 0]
  expect names.spellings == ["Émile", "Acme"]
  expect names.find("ACME") == 1 and names.find("Emile") is none
}
