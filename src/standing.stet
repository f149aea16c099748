// Decides whether one holding is up to date, and if it isn't, whether it can be replaced yet.
import ./holdings { Holding }
import ./register { Register, SheetId }
import ./revisions { Revision, Stage }

pub type Standing =
  | current
  | outdated(latest: Revision)
  | retired(replacements: Set<SheetId>)  // It was split or withdrawn.
  | waiting(awaited: List<SheetId>)  // These have no revision, or only a draft where one won't do.

// A holding waits if a sheet that should replace it has no revision, or if a draft would replace
// a construction drawing.
pub spec fn must_wait(register: Register, sheet: SheetId, holding: Holding) -> Bool {
  any next: SheetId {
    register.is_replacement(sheet, next) and holds_up(register, next, holding)
  }
}

pub spec fn holds_up(register: Register, next: SheetId, holding: Holding) -> Bool {
  latest = register.latest.get(next) else return true
  latest.stage == :draft and match holding {
    :drawing(held) => held.stage == :construction
    :promised(stage) => stage == :construction
  }
}

pub fn standing_of(register: Register, sheet: SheetId, holding: Holding) -> Standing {
  claim (result is :waiting(_)) == must_wait(register, sheet, holding)
  claim match result {
    :current => not register.retired.has(sheet)
      and register.latest.get(sheet) is some(latest)
      and holding is :drawing(held)
      and not latest.is_later_than(held)
    :outdated(latest) => not register.retired.has(sheet)
      and register.latest.get(sheet) == latest
      and if holding is :drawing(held) { latest.is_later_than(held) }
    :retired(replacements) => register.retired.has(sheet) and every next: SheetId {
      replacements.has(next) == register.is_replacement(sheet, next)
    }
    :waiting(awaited) => every next: SheetId {
      awaited.has(next)
        == (register.is_replacement(sheet, next) and holds_up(register, next, holding))
    }
  }

  if register.is_retired(sheet) {
    // A split is sent whole or not at all, so that nobody has part of a sheet in two versions.
    replacements = register.replacements(sheet)
    awaited = replacements.keys().filter(next => not is_ready(register, next, holding.stage()))
    return if awaited.is_empty() { :retired(replacements) } else { :waiting(awaited) }
  }

  proof register.replaces_itself(sheet)
  if not is_ready(register, sheet, holding.stage()) { return :waiting([sheet]) }
  latest = register.latest[sheet]
  if holding.is_behind(latest) { :outdated(latest) } else { :current }
}

// Whether the sheet has a revision that may take the place of a drawing at this stage.
fn is_ready(register: Register, sheet: SheetId, replaced: Stage) -> Bool {
  register.latest.get(sheet) is some(latest)
    and (replaced == :draft or latest.stage == :construction)
}
