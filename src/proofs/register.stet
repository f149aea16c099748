// Lemmas about which sheets descend from which.
part of register

proof fn descends_from_itself(register: Register, sheet: SheetId) {
  claim register.descends(sheet, sheet)
}

proof fn successors_descend(register: Register, sheet: SheetId, parent: SheetId) {
  require register.descends(sheet, parent), register.retired.has(parent)
  claim every child in register.retired[parent] { register.descends(sheet, child) }

  prove every splits: Splits, child: SheetId {
    if register.descends_within(sheet, parent, splits.count)
        and register.retired[parent].has(child) {
      register.descends(sheet, child)
    }
  } by {
    spec more = Splits { count: max(splits.count, 0) + 1 }
    prove register.descends_within(sheet, parent, more.count - 1)
    prove register.descends_within(sheet, child, more.count)
  }
}

// A search that has followed every split that it met has met every descendant.
proof fn search_is_complete(
  register: Register,
  sheet: SheetId,
  found: Set<SheetId>,
  seen: Set<SheetId>,
  splits: Int,
) {
  require found.has(sheet) or seen.has(sheet)
  require every other in found { not register.retired.has(other) }
  require every parent, successors in register.retired {
    if seen.has(parent) {
      every child in successors { found.has(child) or seen.has(child) }
    }
  }

  claim every next: SheetId {
    if register.descends_within(sheet, next, splits) { found.has(next) or seen.has(next) }
  }

  decreases splits

  if splits > 0 { search_is_complete(register, sheet, found, seen, splits - 1) }
}

// A sheet that's in use is replaced by itself alone.
pub proof fn Register.replaces_itself(self, sheet: SheetId) {
  require not @retired.has(sheet)
  claim every next: SheetId { @is_replacement(sheet, next) == (next == sheet) }

  prove every next: SheetId, splits: Splits {
    if @descends_within(sheet, next, splits.count) { next == sheet }
  } by {
    has_no_descendants(self, sheet, splits.count)
  }
}

proof fn has_no_descendants(register: Register, sheet: SheetId, splits: Int) {
  require not register.retired.has(sheet)
  claim every next: SheetId {
    if register.descends_within(sheet, next, splits) { next == sheet }
  }

  decreases splits

  if splits > 0 { has_no_descendants(register, sheet, splits - 1) }
}
