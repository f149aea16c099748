// Labels that end in a number, such as the revision C07 and the transmittal T-0042.

// Any digits before these count as part of the prefix, so that the number always fits in an Int.
const max_digits = 18

// `width` is how many digits the number is padded to with zeros.
pub data Numbered { prefix: Text, number: Int, width: Size }

// Returns none if the label doesn't end in a digit.
pub fn Numbered.read(label: Str) -> Numbered? {
  claim if result is some(found) {
    label.size == found.prefix.size + found.width
      and label.starts_with(found.prefix)
      and parsed_int(label.bytes[found.prefix.size..]) == found.number
  }

  // The number is all of the label's last digits, up to the limit.
  claim if result is some(found) {
    (every at in found.prefix.size..label.size { '0' <= label[at] <= '9' })
      and (found.width == max_digits or found.prefix.bytes.last() is not some('0'..='9'))
  }

  width = min(label.size - label.trim_end_chars(digits).size, max_digits)
  start = label.size - width
  Numbered { prefix: label[..start], number: try label[start..].to_int(), width }
}

// Writes another number in the same style.
pub fn Numbered.label_for(self, number: Int) -> Text {
  claim result == @spelling(number)

  "{@prefix}{number.zero_pad(@width)}"
}

pub spec fn Numbered.spelling(self, number: Int) -> [u8] {
  @prefix.bytes + zero_padded(number, @width)
}

const digits = ascii_set("0123456789")

expect Numbered.read("T-0042") == Numbered { prefix: "T-", number: 42, width: 4 }
expect Numbered.read("9")?.label_for(10) == "10"
expect Numbered.read("1A") is none

test "a label is written back as it was read" (prefix: Text, number: u64) {
  label = "{prefix}{number}"
  expect Numbered.read(label) is some(read) and read.label_for(read.number) == label
}
