fn two_after(labels: Str) -> Text {
  var used = Names.new()
  for label in labels.words() { used.find_or_add(label) }
  next_numbers(used, 2).join(" ")
}

test "new transmittals carry on from the highest number in the latest style" {
  expect two_after("T-0041 T-0042") == "T-0043 T-0044"
  expect two_after("8") == "9 10"
  expect two_after("t-9 T-5") == "T-10 T-11"
  expect two_after("OLD-900 2026/7 2026/7a") == "2026/8 2026/9"
  expect two_after("first second") == "T-1 T-2"
}

test "a number that's too long for an Int is never repeated" {
  expect two_after("1000000000000000000 999999999999999999")
    == "1000000000000000001 1000000000000000002"
}
