// Lemmas about where a label is in the scheme.
part of scheme

proof fn labels_around(series: [(Stage, Series)], at: Int) {
  require 0 <= at < series.size
  claim labels_of(series[..at + 1]) == labels_of(series[..at]) + series[at].1.labels()
  claim labels_of(series)
    == labels_of(series[..at]) + series[at].1.labels() + labels_of(series[at + 1..])

  flat_map_join(series[..at + 1], series[at + 1..], entry => entry.1.labels())
}

proof fn earlier_series_end_first(series: [(Stage, Series)], earlier: Int, later: Int) {
  require 0 <= earlier < later < series.size
  claim labels_of(series[..earlier]).size + series[earlier].1.labels().size
    <= labels_of(series[..later]).size

  labels_around(series[..later], earlier)
}

proof fn spellings_read_back(first: Numbered, last: Int, label: Str) {
  claim every number in first.number..last + 1 {
    if first.spelling(number) == label.bytes {
      label.strip_prefix(first.prefix) is some(digits) and parsed_int(digits) == number
    }
  } by {
    int_reads_back(number, first.width)
    prove label.starts_with(first.prefix)
    prove label.bytes[first.prefix.size..] == zero_padded(number, first.width)
    prove label.is_boundary(first.prefix.size)
  }
}
