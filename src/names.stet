// Numbers the names of sheets, recipients or transmittals, from 0 in the order that they appear.
import unicode

// People type and paste these names, so case, the kind of hyphen and what can't be seen don't
// count. Each is shown as it was first spelled.
pub type Names { numbers: Map<Text, Size> = Map(), pub readonly spellings: List<Text> = [] }

pub data Found { number: Size, is_new: Bool }

pub fn Names.new() -> Names { Names {} }

pub fn Names.find(self, name: Str) -> Size? { @numbers.get(key_of(name)) }

pub fn Names.find_or_add(edit self, name: Str) -> ignorable Found {
  number = @numbers.get_or_insert(key_of(name), @spellings.size)
  is_new = number == @spellings.size
  if is_new { @spellings.push(name) }
  Found { number, is_new }
}

pub fn Names.key(self, number: Size) -> Str { @numbers.key_at(number) }

// The numbers of the names whose keys begin with this one.
pub fn Names.beginning_with(self, beginning: Str) -> List<Size> {
  @numbers.filter_map((key, number) => if key.starts_with(beginning) { number } else { none })
}

// The name without its invisible characters, such as zero-width spaces and direction marks.
pub fn visible_part(name: Str) -> Text {
  var visible = ""
  for c in name.chars {
    if not unicode.is_default_ignorable(c) { visible.push_char(c) }
  }

  // An invisible character may have stood between two spaces.
  unicode.words(visible).join(" ")
}

// Two names are the same just if their keys are.
pub fn key_of(name: Str) -> Text {
  visible = visible_part(name)
  if not visible.chars.any(counts_as_hyphen) { return unicode.name_key(visible) }
  var plain = ""
  for c in visible.chars {
    plain.push_char(if counts_as_hyphen(c) { '-' } else { c })
  }

  unicode.name_key(plain)
}

// The hyphens, dashes and minus sign that documents have in place of the plain hyphen.
fn counts_as_hyphen(c: Char) -> Bool { c is '\u{2010}'..='\u{2015}' | '\u{2212}' }
