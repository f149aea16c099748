// The firm's own side of the records: each sheet's latest revision, and which sheets are retired.
import ./revisions { Revision }

pub type SheetId = distinct Int

// A sheet is retired once it's split or withdrawn, and is in use until then. A withdrawn sheet is
// one that has no successors.
pub type Register {
  pub readonly latest: Map<SheetId, Revision> = Map(),
  pub readonly retired: Map<SheetId, List<SheetId>> = Map(),
}

pub type Refusal = already_retired(SheetId) | own_successor(SheetId)

pub fn Register.new() -> Register { Register {} }

pub fn Register.is_retired(self, sheet: SheetId) -> Bool { @retired.has(sheet) }

// Notes that a revision exists. An earlier one changes nothing, even for a retired sheet, since old
// drawings do get sent by mistake.
pub fn Register.release(edit self, sheet: SheetId, revision: Revision) {
  // A sheet never goes back to an earlier revision, or from construction to a draft.
  claim if (old @latest).get(sheet) is some(before) {
    @latest.get(sheet) is some(after)
      and not before.is_later_than(after)
      and (before.stage == :draft or after.stage == :construction)
  }

  claim if succeeds {
    @latest.get(sheet) is some(after) and not revision.is_later_than(after)
  }

  claim @latest.get(sheet) == revision or @latest.get(sheet) == (old @latest).get(sheet)
  claim every other: SheetId {
    other == sheet or @latest.get(other) == (old @latest).get(other)
  }

  if @latest.get(sheet) is some(latest) and not revision.is_later_than(latest) { return }
  if @is_retired(sheet) { fail Refusal.already_retired(sheet) }
  @latest[sheet] = revision
}

// Every successor has to be in use, so a sheet can never lead back to itself.
pub fn Register.retire(edit self, sheet: SheetId, take successors: List<SheetId>) {
  if @is_retired(sheet) { fail Refusal.already_retired(sheet) }
  for successor in successors {
    if successor == sheet { fail Refusal.own_successor(sheet) }
    if @is_retired(successor) { fail Refusal.already_retired(successor) }
  }

  @retired[sheet] = successors
}

// Returns the sheets in use that now stand for this one, through any number of splits. A sheet
// that's in use stands for itself.
pub fn Register.replacements(self, sheet: SheetId) -> Set<SheetId> {
  var found = Set<SheetId>(), seen = Set<SheetId>(), pending: List<SheetId> = [sheet]
  while pending.pop() is some(next) {
    if @retired.get(next) is some(successors) {
      if seen.add(next) { pending.extend(successors) }
    } else {
      found.add(next)
    }
  }

  found
}
