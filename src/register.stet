// The firm's own side of the records: each sheet's latest revision, and which sheets are retired.
part proofs/register

import ./revisions { Revision }

pub type SheetId = distinct Int

// A sheet is retired once it's split or withdrawn, and is in use until then. A withdrawn sheet is
// one that has no successors.
pub type Register {
  pub readonly latest: Map<SheetId, Revision> = Map(),
  pub readonly retired: Map<SheetId, List<SheetId>> = Map(),
}

pub type Refusal = already_retired(SheetId) | own_successor(SheetId)

pub fn Register.new() -> Register { Register {} }

pub fn Register.is_retired(self, sheet: SheetId) -> Bool { @retired.has(sheet) }

// Notes that a revision exists. An earlier one changes nothing, even for a retired sheet, since old
// drawings do get sent by mistake.
pub fn Register.release(edit self, sheet: SheetId, revision: Revision) {
  // A sheet never goes back to an earlier revision, or from construction to a draft.
  claim if (old @latest).get(sheet) is some(before) {
    @latest.get(sheet) is some(after)
      and not before.is_later_than(after)
      and (before.stage == :draft or after.stage == :construction)
  }

  claim if succeeds {
    @latest.get(sheet) is some(after) and not revision.is_later_than(after)
  }

  claim @latest.get(sheet) == revision or @latest.get(sheet) == (old @latest).get(sheet)
  claim every other: SheetId {
    other == sheet or @latest.get(other) == (old @latest).get(other)
  }

  // Only a new revision of a retired sheet is refused.
  claim fails
    == (@retired.has(sheet)
      and not ((old @latest).get(sheet) is some(before) and not revision.is_later_than(before)))
  claim identical(@retired, old @retired)
  claim every from: SheetId, next: SheetId {
    @is_replacement(from, next) == (old self).is_replacement(from, next)
  }

  if @latest.get(sheet) is some(latest) and not revision.is_later_than(latest) { return }
  if @is_retired(sheet) { fail Refusal.already_retired(sheet) }
  @latest[sheet] = revision
}

// Every successor has to be in use, so a sheet can never lead back to itself.
pub fn Register.retire(edit self, sheet: SheetId, take successors: List<SheetId>) {
  claim fails
    == ((old @retired).has(sheet)
      or (old successors).any(next => next == sheet or (old @retired).has(next)))
  claim if fails { identical(self, old self) } else { @retired.get(sheet) == old successors }
  claim identical(@latest, old @latest)
  claim every other: SheetId {
    other == sheet or @retired.get(other) == (old @retired).get(other)
  }

  // Its successors take its place as replacements, for it and for every sheet that led to it.
  claim if succeeds {
    every from: SheetId, next: SheetId {
      @is_replacement(from, next)
        == ((next != sheet and (old self).is_replacement(from, next))
          or ((old self).is_replacement(from, sheet) and (old successors).has(next)))
    }
  }

  if @is_retired(sheet) { fail Refusal.already_retired(sheet) }
  for successor in successors {
    if successor == sheet { fail Refusal.own_successor(sheet) }
    if @is_retired(successor) { fail Refusal.already_retired(successor) }
  }

  @retired[sheet] = successors
  proof replacements_after_retiring(old self, self, sheet)
}

// Whether `to` comes from `from` by at most this many splits.
pub spec fn Register.descends_within(self, from: SheetId, to: SheetId, splits: Int) -> Bool {
  decreases splits

  if splits <= 0 { return to == from }
  to == from or any parent, successors in @retired {
    successors.has(to) and @descends_within(from, parent, splits - 1)
  }
}

pub spec data Splits { count: Int }

pub spec fn Register.descends(self, from: SheetId, to: SheetId) -> Bool {
  any splits: Splits { @descends_within(from, to, splits.count) }
}

// A sheet's replacements are the sheets in use that come from it, through any number of splits. A
// sheet that's in use is its own replacement.
pub spec fn Register.is_replacement(self, sheet: SheetId, next: SheetId) -> Bool {
  @descends(sheet, next) and not @retired.has(next)
}

pub fn Register.replacements(self, sheet: SheetId) -> Set<SheetId> {
  claim every next: SheetId { result.has(next) == @is_replacement(sheet, next) }

  var found = Set<SheetId>(), seen = Set<SheetId>(), pending: List<SheetId> = [sheet]
  proof @descends_from_itself(sheet)
  while pending.pop() is some(next) {
    invariant every other in pending { @descends(sheet, other) }
    invariant every other in found { @is_replacement(sheet, other) }
    invariant every other in seen { @retired.has(other) }
    invariant found.has(sheet) or seen.has(sheet) or pending.has(sheet)
    invariant every parent in seen {
      every child in @retired[parent] { found.has(child) or seen.has(child) or pending.has(child) }
    }

    if @retired.get(next) is some(successors) {
      proof successors_descend(self, sheet, next)
      if seen.add(next) { pending.extend(successors) }
    } else {
      found.add(next)
    }
  }

  prove every next: SheetId, splits: Splits {
    if @descends_within(sheet, next, splits.count) { found.has(next) or seen.has(next) }
  } by {
    search_is_complete(self, sheet, found, seen, splits.count)
  }

  found
}
