import ./fixtures { construction, draft }

test "an earlier revision that arrives late doesn't replace a later one" {
  var holdings = Holdings.new()
  for revision in [draft(1), construction(10), construction(9), draft(2)] {
    holdings.receive(1, revision)
  }

  expect holdings.sheets == Map.of_pairs([(1, Holding { drawing: construction(10) })])
}

test "a notice removes the sheet, and leaves them owed the replacements that are missing" {
  var holdings = Holdings.new()
  holdings.receive(1, construction(4))
  holdings.receive(2, construction(0))
  holdings.receive_notice(1, Set.of([2, 3]))
  expect holdings.sheets == Map.of_pairs([
    (2, Holding { drawing: construction(0), replaces_construction: true }),
    (3, Holding { replaces_construction: true }),
  ])

  holdings.receive(3, construction(1))
  expect holdings.sheets.get(3) == Holding { drawing: construction(1), replaces_construction: true }
}

test "a sheet that replaces both a draft and a construction drawing is owed for construction" {
  var holdings = Holdings.new()
  holdings.receive(0, draft(1))
  holdings.receive(1, construction(1))
  first = each(0, 1)
  holdings.receive_notice(SheetId(first), Set.of([2]))
  holdings.receive_notice(SheetId(1 - first), Set.of([2]))
  expect holdings.sheets == Map.of_pairs([(2, Holding { replaces_construction: true })])
}

test "a notice for a sheet that they don't hold changes nothing" {
  var holdings = Holdings.new()
  holdings.receive_notice(1, Set.of([2]))
  expect holdings.sheets.is_empty()
}

test "a recall forgets the notices in favor of its sheets, and of no others" {
  var holdings = Holdings.new()
  holdings.receive(1, construction(4))
  holdings.receive_notice(1, Set.of([2, 3]))
  holdings.receive_notice(2, Set.of([4]))
  holdings.receive_recall([2, 3])
  holdings.receive(3, draft(1))
  expect holdings.once_favored.is_empty()
  expect holdings.sheets == Map.of_pairs([
    (3, Holding { drawing: draft(1) }),
    (4, Holding { replaces_construction: true }),
  ])
}
