// The firm's revision scheme, which lists every revision from the earliest to the latest:
//
//     draft A..H J..N P..Z
//     construction 0..99
part proofs/scheme

import ./lines { Mistake }
import ./numbering { Numbered }
import ./revisions { Revision, Stage }

// Labels that follow one another. Numbers are kept as their two ends, so a range may be any size.
type Series = single(Text) | numbers(first: Numbered, last: Int)

pub type Scheme { series: List<(Stage, Series)> = [] }
  // Drafts come first.
  claim every later in 0..@series.size {
    every earlier in 0..later {
      @series[earlier].0 == :draft or @series[later].0 == :construction
    }
  }

// Every label in the order that it was declared, with the ranges written out.
pub spec fn Scheme.labels(self) -> [[u8]] { labels_of(@series) }

spec fn labels_of(series: [(Stage, Series)]) -> [[u8]] {
  series.flat_map(entry => entry.1.labels())
}

spec fn Series.labels(self) -> [[u8]] {
  match self {
    :single(label) => [label.bytes]
    :numbers(first, last) =>
      range_list(first.number, last + 1).map(number => first.spelling(number))
  }
}

spec fn Series.start(self) -> Int {
  if self is :numbers(first, _) { first.number } else { 0 }
}

// Where the revision is in `labels`, or none if it isn't one of this scheme's.
pub spec fn Scheme.place(self, revision: Revision) -> Int? {
  (stage, series) = try @series.get(revision.series)
  offset = revision.number - series.start()
  if stage != revision.stage or not 0 <= offset < series.labels().size { return none }
  labels_of(@series[..revision.series]).size + offset
}

// One revision is later than another just if the scheme declares it later.
pub proof fn Scheme.order_is_declared(self, a: Revision, b: Revision) {
  claim if @place(a) is some(first) and @place(b) is some(second) {
    a.is_later_than(b) == (first > second)
  }
}

// A revision is printed as the label that it was read from.
pub proof fn Scheme.prints_as_read(self, label: Str) {
  claim if @revision(label) is some(revision) {
    if @label(revision) returns printed { printed == label }
  }
}

pub fn Scheme.new() -> Scheme { Scheme {} }

pub fn Scheme.is_empty(self) -> Bool { @series.is_empty() }

// The labels that one word of the scheme stands for, if it's accepted.
spec fn labels_in(word: Str) -> [[u8]] {
  (from, some(to)) = word.cut_text("..") else return [word.bytes]
  if is_letter_range(from, to) {
    letters_between(from[0], to[0])
  } else {
    numbers_between(from, to)
  }
}

spec fn is_letter_range(from: [u8], to: [u8]) -> Bool {
  from.size == 1
    and to.size == 1
    and ('A' <= from[0] <= to[0] <= 'Z' or 'a' <= from[0] <= to[0] <= 'z')
}

spec fn letters_between(first: u8, last: u8) -> [[u8]] {
  range_list(first, last + 1).map(letter => [u8.wrap(letter)])
}

spec fn numbers_between(from: Str, to: Str) -> [[u8]] {
  first = Numbered.read(from) else return []
  last = Numbered.read(to) else return []
  range_list(first.number, last.number + 1).map(number => first.spelling(number))
}

// Adds the revisions on one line of the scheme's file.
pub fn Scheme.declare(edit self, words: [Str]) {
  // The line's labels go after the others, from left to right, and are of the stage that it names.
  claim if succeeds and words.size > 0 {
    @labels() == (old self).labels() + words[1..].flat_map(word => labels_in(word))
      and (old @series).is_prefix_of(@series)
      and every at in (old @series.size)..@series.size {
        Stage.from_name(words[0]) == @series[at].0
      }
  }

  keyword = words.first() else return
  stage = Stage.from_name(keyword)
    else fail Mistake { message: "expected draft or construction, but found {keyword}" }
  if words.size == 1 {
    fail Mistake { message: "expected revisions after {keyword}" }
  }

  if stage == :draft and @series.last() is some((:construction, _)) {
    fail Mistake { message: "drafts have to come before construction revisions" }
  }

  for at, word in words[1..] {
    invariant @labels() == (old self).labels() + words[1..][..at].flat_map(done => labels_in(done))

    lines.check_no_remark_or_comma(word)
    @add_all(stage, read_series(word))
  }
}

// Returns none if the scheme has no revision that's spelled just so.
pub fn Scheme.revision(self, label: Str) -> Revision? {
  claim (result is not none) == @labels().has(label.bytes)
  claim if result is some(revision) {
    @place(revision) is some(place) and @labels().get(place) == label.bytes
  }

  for at, (stage, series) in @series {
    invariant not labels_of(@series[..at]).has(label.bytes)

    if series.number_of(label) is some(number) { return Revision { stage, series: at, number } }
  }

  none
}

// The revision has to come from this scheme.
pub fn Scheme.label(self, revision: Revision) -> Text {
  claim if @place(revision) is some(place) { @labels().get(place) == result.bytes }

  match @series[revision.series].1 {
    :single(label) => label
    :numbers(first, _) => first.label_for(revision.number)
  }
}

fn Scheme.add_all(edit self, stage: Stage, added: [Series]) {
  proved require stage == :construction or @series.last() is not some((:construction, _))
  claim if succeeds {
    @labels() == (old self).labels() + added.flat_map(series => series.labels())
  }

  claim if succeeds { extends(old @series, @series, stage) }

  for series in added { @add(stage, series) }
}

// Whether `after` has the series of `before`, and then only some of this stage.
spec fn extends(before: [(Stage, Series)], after: [(Stage, Series)], stage: Stage) -> Bool {
  before.is_prefix_of(after) and every at in before.size..after.size { after[at].0 == stage }
}

fn Scheme.add(edit self, stage: Stage, series: Series) {
  proved require stage == :construction or @series.last() is not some((:construction, _))
  claim if succeeds { @series == old @series + [(stage, series)] }

  for (_, earlier) in @series {
    if shared_label(earlier, series) is some(label) {
      fail Mistake { message: "revision {label} is declared twice" }
    }
  }

  @series.push((stage, series))
}

// Reads one label, a range of letters such as A..H, or a range of numbers such as C01..C99.
fn read_series(word: Str) -> List<Series> {
  claim if succeeds {
    result.flat_map(series => series.labels()) == labels_in(word)
  }

  (from, some(to)) = word.cut_text("..") else return [:single(word)]
  letter_range(from, to)
    else number_range(from, to)
    else fail Mistake { message: "{word} isn't a rising range such as A..H, 0..99 or C01..C99" }
}

fn letter_range(from: Str, to: Str) -> List<Series>? {
  claim (result is not none) == is_letter_range(from, to)
  claim if result is some(range) {
    range.flat_map(series => series.labels()) == letters_between(from[0], to[0])
  }

  ([first], [last]) = (from.bytes, to.bytes) else return none
  if not ('A' <= first <= last <= 'Z' or 'a' <= first <= last <= 'z') { return none }
  var letters = List<Series>()
  for letter in first..=last { letters.push(:single("{Char(letter)}")) }
  letters
}

fn number_range(from: Str, to: Str) -> List<Series>? {
  claim if result is some(range) {
    range.flat_map(series => series.labels()) == numbers_between(from, to)
  }

  first = try Numbered.read(from)
  last = (try Numbered.read(to)).number
  if last < first.number or first.label_for(last) != to { return none }
  some([:numbers(first, last)])
}

// Returns the label's number in this series, or none if it isn't in it.
fn Series.number_of(self, label: Str) -> Int? {
  claim match result {
    some(number) => @labels().get(number - @start()) == label.bytes
    none => not @labels().has(label.bytes)
  }

  match self {
    :single(only) => if label == only { 0 } else { none }
    :numbers(first, last) => {
      proof spellings_read_back(first, last, label)
      number = try (try label.strip_prefix(first.prefix)).to_int()
      if first.number <= number <= last and first.label_for(number) == label {
        number
      } else {
        none
      }
    }
  }
}

fn Series.last_label(self) -> Text {
  match self {
    :single(label) => label
    :numbers(first, last) => first.label_for(last)
  }
}

// If two series share any label, they share the last label of the one that ends first, since
// padding only makes a difference to smaller numbers.
fn shared_label(a: Series, b: Series) -> Text? {
  if b.number_of(a.last_label()) is not none { return a.last_label() }
  if a.number_of(b.last_label()) is not none { return b.last_label() }
  none
}
