// Lemmas about which sheets descend from which.
part of register

pub proof fn Register.descends_from_itself(self, sheet: SheetId) { claim @descends(sheet, sheet) }

proof fn successors_descend(register: Register, sheet: SheetId, parent: SheetId) {
  require register.descends(sheet, parent), register.retired.has(parent)
  claim every child in register.retired[parent] { register.descends(sheet, child) }

  prove every splits: Splits, child: SheetId {
    if register.descends_within(sheet, parent, splits.count)
        and register.retired[parent].has(child) {
      register.descends(sheet, child)
    }
  } by {
    spec more = Splits { count: max(splits.count, 0) + 1 }
    prove register.descends_within(sheet, parent, more.count - 1)
    prove register.descends_within(sheet, child, more.count)
  }
}

// A search that has followed every split that it met has met every descendant.
proof fn search_is_complete(
  register: Register,
  sheet: SheetId,
  found: Set<SheetId>,
  seen: Set<SheetId>,
  splits: Int,
) {
  require found.has(sheet) or seen.has(sheet)
  require every other in found { not register.retired.has(other) }
  require every parent, successors in register.retired {
    if seen.has(parent) {
      every child in successors { found.has(child) or seen.has(child) }
    }
  }

  claim every next: SheetId {
    if register.descends_within(sheet, next, splits) { found.has(next) or seen.has(next) }
  }

  decreases splits

  if splits > 0 { search_is_complete(register, sheet, found, seen, splits - 1) }
}

// A sheet that's in use is replaced by itself alone.
pub proof fn Register.replaces_itself(self, sheet: SheetId) {
  require not @retired.has(sheet)
  claim every next: SheetId { @is_replacement(sheet, next) == (next == sheet) }

  prove every next: SheetId, splits: Splits {
    if @descends_within(sheet, next, splits.count) { next == sheet }
  } by {
    has_no_descendants(self, sheet, splits.count)
  }
}

proof fn has_no_descendants(register: Register, sheet: SheetId, splits: Int) {
  require not register.retired.has(sheet)
  claim every next: SheetId {
    if register.descends_within(sheet, next, splits) { next == sheet }
  }

  decreases splits

  if splits > 0 { has_no_descendants(register, sheet, splits - 1) }
}

// Whether `after` has the splits of `before`, and one more of this sheet into sheets in use.
spec fn retires(before: Register, after: Register, sheet: SheetId) -> Bool {
  not before.retired.has(sheet)
    and after.retired.get(sheet) is some(successors)
    and (every next in successors { not after.retired.has(next) })
    and every other: SheetId {
      other == sheet or after.retired.get(other) == before.retired.get(other)
    }
}

proof fn descent_after_retiring(before: Register, after: Register, sheet: SheetId, splits: Int) {
  require retires(before, after, sheet)
  claim every from: SheetId, to: SheetId {
    after.descends_within(from, to, splits)
      == (before.descends_within(from, to, splits)
        or (splits > 0
          and before.descends_within(from, sheet, splits - 1)
          and after.retired[sheet].has(to)))
  }

  decreases splits

  if splits > 0 { descent_after_retiring(before, after, sheet, splits - 1) }
}

proof fn replacements_after_retiring(before: Register, after: Register, sheet: SheetId) {
  require retires(before, after, sheet)
  claim every from: SheetId, to: SheetId {
    after.descends(from, to)
      == (before.descends(from, to)
        or (before.descends(from, sheet) and after.retired[sheet].has(to)))
  }

  prove every from: SheetId, to: SheetId, splits: Splits {
    if before.descends_within(from, to, splits.count) { after.descends(from, to) }
  } by {
    descent_after_retiring(before, after, sheet, splits.count)
  }

  prove every from: SheetId, to: SheetId, splits: Splits {
    if after.descends_within(from, to, splits.count) {
      before.descends(from, to) or (before.descends(from, sheet) and after.retired[sheet].has(to))
    }
  } by {
    // The new split can only be the last in a chain, since its successors are all in use.
    descent_after_retiring(before, after, sheet, splits.count)
  }

  prove every from: SheetId, to: SheetId {
    if before.descends(from, sheet) and after.retired[sheet].has(to) { after.descends(from, to) }
  } by {
    successors_descend(after, from, sheet)
  }
}
