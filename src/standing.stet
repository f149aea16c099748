// Decides whether one holding is up to date, and if it isn't, whether it can be replaced yet.
// Also decides which sheets a distribution list adds to someone's holdings.
import ./distribution { Listed }
import ./holdings { Holding, Holdings }
import ./register { Register, SheetId }
import ./revisions { Revision }

pub type Standing =
  | current
  | outdated(latest: Revision)
  | retired(replacements: Set<SheetId>)  // It was split or withdrawn.
  // The awaited sheets have no revision, or only a draft where one won't do. A split sheet's last
  // revision may be due meanwhile.
  | waiting(awaited: List<SheetId>, meanwhile: Revision?)

// A holding waits if a sheet that should replace it has no revision, or if a draft would replace
// a construction drawing.
pub spec fn must_wait(register: Register, holdings: Holdings, sheet: SheetId) -> Bool {
  any next: SheetId {
    register.is_replacement(sheet, next) and holds_up(register, holdings, sheet, next)
  }
}

// A draft would take the place of this sheet, and also of any that they've given up for `next`.
pub spec fn holds_up(
  register: Register,
  holdings: Holdings,
  sheet: SheetId,
  next: SheetId,
) -> Bool {
  latest = register.latest.get(next) else return true
  owed = holdings.of(next)
  latest.stage == :draft
    and (holdings.of(sheet).needs_construction()
      or (owed.replaces_construction and owed.is_behind(latest)))
}

// Whether they have to wait, but can be moved on from an earlier revision of the sheet to its last.
pub spec fn is_due_meanwhile(register: Register, holdings: Holdings, sheet: SheetId) -> Bool {
  must_wait(register, holdings, sheet)
    and holdings.of(sheet).drawing is some(held)
    and register.latest.get(sheet) is some(last)
    and last.is_later_than(held)
    and (last.stage == :construction or not holdings.is_favored(sheet))
}

// Whether they have the latest revision of a sheet that's in use, and it isn't a draft in place of
// a construction drawing.
pub spec fn is_current(register: Register, holdings: Holdings, sheet: SheetId) -> Bool {
  not register.retired.has(sheet)
    and register.latest.get(sheet) is some(latest)
    and holdings.of(sheet).drawing is some(held)
    and not latest.is_later_than(held)
    and (latest.stage == :construction or not holdings.of(sheet).needs_construction())
}

// They have to hold the sheet, or be owed it.
pub fn standing_of(register: Register, holdings: Holdings, sheet: SheetId) -> Standing {
  claim (result is :waiting(_, _)) == must_wait(register, holdings, sheet)
  claim (result is :current) == is_current(register, holdings, sheet)
  claim if result is :outdated(latest) {
    not register.retired.has(sheet)
      and register.latest.get(sheet) == latest
      and if holdings.of(sheet).drawing is some(held) { latest.is_later_than(held) }
  }

  claim if result is :retired(replacements) {
    register.retired.has(sheet) and every next: SheetId {
      replacements.has(next) == register.is_replacement(sheet, next)
    }
  }

  claim if result is :waiting(awaited, _) {
    every next: SheetId {
      awaited.has(next)
        == (register.is_replacement(sheet, next) and holds_up(register, holdings, sheet, next))
    }
  }

  claim if result is :waiting(_, meanwhile) {
    meanwhile
      == if is_due_meanwhile(register, holdings, sheet) { register.latest.get(sheet) } else { none }
  }

  holding = holdings.sheets[sheet]
  if register.is_retired(sheet) {
    // A split is sent whole or not at all, so that nobody has part of a sheet in two versions.
    replacements = register.replacements(sheet)
    awaited = replacements.keys().filter(next => not is_ready(register, holdings, next, holding))
    if awaited.is_empty() { return :retired(replacements) }
    return :waiting(awaited, due_meanwhile(register, holdings, sheet, holding))
  }

  proof register.replaces_itself(sheet)
  if not is_ready(register, holdings, sheet, holding) { return :waiting([sheet], none) }
  latest = register.latest[sheet]
  if holding.is_behind(latest) { :outdated(latest) } else { :current }
}

// Whether the sheet has a revision that may take the place of this holding.
fn is_ready(register: Register, holdings: Holdings, sheet: SheetId, replaced: Holding) -> Bool {
  latest = register.latest.get(sheet) else return false
  if latest.stage == :construction { return true }
  if replaced.needs_construction() { return false }
  owed = holdings.sheets.get(sheet) else return true
  not (owed.replaces_construction and owed.is_behind(latest))
}

// The split sheet's last revision, if it may take the place of an earlier one in this holding.
fn due_meanwhile(
  register: Register,
  holdings: Holdings,
  sheet: SheetId,
  holding: Holding,
) -> Revision? {
  held = try holding.drawing
  last = try register.latest.get(sheet)
  is_barred =
    last.stage == :draft and (holding.replaces_construction or holdings.once_favored.has(sheet))
  if last.is_later_than(held) and not is_barred { last } else { none }
}

// Whether they're listed for a sheet in use, and its latest revision is one that they're listed
// for.
pub spec fn is_due_by_list(register: Register, listed: Listed, sheet: SheetId) -> Bool {
  listed.get(sheet) is some(stage)
    and not register.retired.has(sheet)
    and register.latest.get(sheet) is some(latest)
    and (stage == :draft or latest.stage == :construction)
}

// Whether it's due by their list, and they neither hold nor are owed it or a sheet that it
// replaces.
pub spec fn is_missing(
  register: Register,
  holdings: Holdings,
  listed: Listed,
  next: SheetId,
) -> Bool {
  is_due_by_list(register, listed, next)
    and not holdings.sheets.has(next)
    and every sheet, _ in holdings.sheets { not register.is_replacement(sheet, next) }
}

pub fn missing_sheets(register: Register, holdings: Holdings, listed: Listed) -> Set<SheetId> {
  claim every next: SheetId {
    result.has(next) == is_missing(register, holdings, listed, next)
  }

  var missing = Set<SheetId>()
  for sheet, stage in listed {
    invariant every next: SheetId {
      missing.has(next)
        == (not _rest.has(next)
          and is_due_by_list(register, listed, next)
          and not holdings.sheets.has(next))
    }

    if holdings.sheets.has(sheet) or register.is_retired(sheet) { continue }
    latest = register.latest.get(sheet) else continue
    if stage == :draft or latest.stage == :construction { missing.add(sheet) }
  }

  if missing.is_empty() { return missing }

  // A successor of something of theirs is left to the split's rules.
  var successors = Set<SheetId>()
  for sheet, _ in holdings.sheets {
    invariant every next: SheetId {
      successors.has(next) == any done, _ in holdings.sheets {
        not _rest.has(done) and register.retired.has(done) and register.is_replacement(done, next)
      }
    }

    if register.is_retired(sheet) { successors.add_all(register.replacements(sheet)) }
  }

  prove every sheet: SheetId, next: SheetId {
    if not register.retired.has(sheet) and register.is_replacement(sheet, next) { next == sheet }
  } by {
    register.replaces_itself(sheet)
  }

  missing.difference(successors)
}

pub spec fn all_current(register: Register, holdings: Holdings) -> Bool {
  every sheet, _ in holdings.sheets { is_current(register, holdings, sheet) }
}

// Whether, for each drawing that they were ever sent, they were sent and still hold the latest
// revision of every sheet that replaces it, and none is a draft in place of a construction drawing.
// That leaves out what's been recalled since.
pub spec fn has_every_replacement(register: Register, holdings: Holdings) -> Bool {
  every at, sent in holdings.ever_sent {
    every next: SheetId {
      if register.is_replacement(sent.0, next)
          and not holdings.is_recalled_since(register, at, next) {
        register.latest.get(next) is some(latest)
          and holdings.of(next).drawing is some(held)
          and holdings.ever_sent.has((next, held))
          and not latest.is_later_than(held)
          and (sent.1.stage == :draft or held.stage == :construction)
      }
    }
  }
}

pub proof fn nothing_is_missing(register: Register, holdings: Holdings) {
  require holdings.are_due_every_replacement(register), all_current(register, holdings)
  claim has_every_replacement(register, holdings)

  prove every sheet: SheetId, next: SheetId {
    if holdings.sheets.has(sheet) and register.is_replacement(sheet, next) { next == sheet }
  } by {
    register.replaces_itself(sheet)
  }
}
