import ./fixtures { construction, draft, register_of }

test "the latest revision is the scheme's latest, not the last one released" {
  register = register_of([(1, construction(10)), (1, construction(9)), (1, draft(30))])
  expect register.latest.get(1) == construction(10)
}

test "a retired sheet takes an old revision, but not a new one" {
  var register = register_of([(1, draft(2))], [(1, [])])
  register.release(1, draft(each(1, 2)))
  expect register.release(1, draft(3)) fails :already_retired(1)
  expect register.latest.get(1) == draft(2)
}

test "a sheet is retired once, and can't lead back to itself" {
  var register = register_of([], [(1, [2, 3])])
  expect register.retire(1, []) fails :already_retired(1)
  expect register.retire(2, [4, 1]) fails :already_retired(1)
  expect register.retire(2, [2, 4]) fails :own_successor(2)
  expect not register.is_retired(2)
}

test "replacements follow splits of splits, and leave out what's withdrawn" {
  register = register_of([], [(1, [2, 3, 4]), (2, [5, 6]), (3, [6, 7]), (4, [])])
  expect register.replacements(1).keys().sorted() == [5, 6, 7]
  expect register.replacements(4).is_empty()
  expect register.replacements(5).keys() == [5]
}

test "splits that keep rejoining don't multiply the work" {
  var register = Register.new()
  for level in 0..200 {
    for side in 0..2 {
      register.retire(SheetId(2 * level + side), [SheetId(2 * level + 2), SheetId(2 * level + 3)])
    }
  }

  expect register.replacements(0).keys().sorted() == [400, 401]
}
