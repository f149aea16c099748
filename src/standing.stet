// Decides whether one holding is up to date, and if it isn't, whether it can be replaced yet.
import ./holdings { Holding }
import ./register { Register, SheetId }
import ./revisions { Revision, Stage }

pub type Standing =
  | current
  | outdated(latest: Revision)
  | retired(replacements: Set<SheetId>)  // It was split or withdrawn.
  | waiting(awaited: List<SheetId>)  // These have no revision, or only a draft where one won't do.

pub fn standing_of(register: Register, sheet: SheetId, holding: Holding) -> Standing {
  if register.is_retired(sheet) {
    // A split is sent whole or not at all, so that nobody has part of a sheet in two versions.
    replacements = register.replacements(sheet)
    awaited = replacements.keys().filter(next => not is_ready(register, next, holding.stage()))
    return if awaited.is_empty() { :retired(replacements) } else { :waiting(awaited) }
  }

  if not is_ready(register, sheet, holding.stage()) { return :waiting([sheet]) }
  latest = register.latest[sheet]
  if holding.is_behind(latest) { :outdated(latest) } else { :current }
}

// Whether the sheet has a revision that may take the place of a drawing at this stage.
pub fn is_ready(register: Register, sheet: SheetId, replaced: Stage) -> Bool {
  register.latest.get(sheet) is some(latest)
    and (replaced == :draft or latest.stage == :construction)
}
