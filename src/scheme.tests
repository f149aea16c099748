import ./fixtures { scheme_of }

// Expects each label to be later than just those before it, and to be written back as it was.
fn expect_order(text: Str, labels: Str) {
  scheme = scheme_of(text)
  listed = labels.words().list()
  revisions = listed.map(label => scheme.revision(label) else panic("{label} is missing"))
  for i, a in revisions {
    expect scheme.label(a) == listed[i]
    for j, b in revisions { expect a.is_later_than(b) == (i > j) }
  }
}

test "ten follows nine, and numbers follow letters" {
  expect_order("draft A..Z AA\nconstruction 0..100", "A B Z AA 0 1 2 9 10 11 99 100")
}

test "the order is the declared one, however the labels are spelled" {
  expect_order("draft Z 7 P01..P12\ndraft A\nconstruction 20..21 1", "Z 7 P01 P09 P10 A 20 21 1")
}

test "a range of small letters is apart from one of capitals" {
  expect_order("draft a..c\nconstruction A..B", "a b c A B")
}

test "a range may be huge" {
  expect_order("construction 1..999999999999999999", "1 10 999999999999999999")
}

test "a label has its line's stage" {
  scheme = scheme_of("draft 1\nconstruction A")
  expect scheme.revision("1")?.stage == :draft and scheme.revision("A")?.stage == :construction
}

test "a label has to be spelled as in the scheme" {
  scheme = scheme_of("draft A..H J P01..P20\nconstruction 0..99")
  expect scheme.revision(each("I", "a", "P1", "P00", "P21", "P", "01", "+1", "-0", "100")) is none
}

test "a bad range is refused" {
  range = each("H..A", "A..z", "9..1", "A..9", "1..", "..", "P1..C9", "01..9", "1..09", "AA..AZ")
  expect scheme_of("draft {range}") fails Mistake {
    message: "{range} isn't a rising range such as A..H, 0..99 or C01..C99",
    ..,
  }
}

test "a scheme that's out of order or incomplete is refused" {
  expect scheme_of("construction 1\ndraft A") fails Mistake {
    message: "drafts have to come before construction revisions",
    ..,
  }

  expect scheme_of("draft") fails Mistake { message: "expected revisions after draft", .. }
  expect scheme_of("final 1") fails Mistake {
    message: "expected draft or construction, but found final",
    ..,
  }

  expect scheme_of("draft A..C\nconstruction B") fails Mistake {
    message: "revision B is declared twice",
    ..,
  }
}

test "a label is refused the second time, wherever it was first declared" {
  label = each("A", "B", "C", "X1", "P01", "P05", "P09", "0", "9", "Z")
  expect scheme_of("draft A..C X1 P01..P09\nconstruction 0..9 Z {label}") fails Mistake {
    message: "revision {label} is declared twice",
    ..,
  }
}

fn labels_between(first: Int, last: Int, width: Int) -> List<Text> {
  List.filled_by(last - first + 1, at => (first + at).zero_pad(width))
}

test "two ranges are refused just when they share a label" {
  a = labels_between(each(0, 8, 9), each(9, 10, 12), each(1, 2))
  b = labels_between(each(1, 9, 11), each(11, 100), each(1, 2, 3))
  text = "draft {a[0]}..{a[a.size - 1]}\nconstruction {b[0]}..{b[b.size - 1]}"
  if a.any(label => b.has(label)) {
    expect scheme_of(text) fails Mistake { .. }
  } else {
    expect_order(text, (a + b).join(" "))
  }
}
