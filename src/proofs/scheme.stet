// Lemmas about where a label is in the scheme.
part of scheme

// Each label of a range can be found by the number that follows its prefix.
proof fn spellings_read_back(first: Numbered, last: Int, label: Str) {
  claim every number in first.number..last + 1 {
    if first.spelling(number) == label.bytes {
      label.strip_prefix(first.prefix) is some(digits) and parsed_int(digits) == number
    }
  } by {
    // Padding with zeros doesn't change the number that's read.
    int_reads_back(number, first.width)
  }
}
