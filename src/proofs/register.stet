// Lemmas for the claim on `Register.replacements`.
part of register

proof fn descends_from_itself(register: Register, sheet: SheetId) {
  claim register.descends(sheet, sheet)
  prove register.descends_within(sheet, sheet, Splits { count: 0 }.count)
}

proof fn successors_descend(register: Register, sheet: SheetId, parent: SheetId) {
  require register.descends(sheet, parent), register.retired.has(parent)
  claim every child in register.retired[parent] { register.descends(sheet, child) }

  prove every splits: Splits, child: SheetId {
    if register.descends_within(sheet, parent, splits.count)
        and register.retired[parent].has(child) {
      register.descends(sheet, child)
    }
  } by {
    spec more = Splits { count: max(splits.count, 0) + 1 }
    prove register.descends_within(sheet, parent, more.count - 1)
    prove register.descends_within(sheet, child, more.count)
  }
}

// A search that has followed every split that it met has met every descendant.
proof fn search_is_complete(
  register: Register,
  sheet: SheetId,
  found: Set<SheetId>,
  seen: Set<SheetId>,
  splits: Int,
) {
  require found.has(sheet) or seen.has(sheet)
  require every other in found { not register.retired.has(other) }
  require every parent, successors in register.retired {
    if seen.has(parent) {
      every child in successors { found.has(child) or seen.has(child) }
    }
  }

  claim every next: SheetId {
    if register.descends_within(sheet, next, splits) { found.has(next) or seen.has(next) }
  }

  decreases splits

  if splits > 0 { search_is_complete(register, sheet, found, seen, splits - 1) }
}
