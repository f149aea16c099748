// What one recipient holds, and how transmittals change that.
import ./register { Register, SheetId }
import ./revisions { Revision, Stage }

// What a recipient has of one sheet. With no drawing, the sheet is only owed: a notice has
// named it as a replacement, but it hasn't been sent.
pub data Holding {
  drawing: Revision? = none,
  // It stands in for a construction drawing that a notice took away, even once a draft of it
  // arrives. If this sheet gets a notice too, its replacements stand in for that drawing instead.
  replaces_construction: Bool = false,
}

// A recall took this sheet from them, with any drawing of it that they held, after this many
// drawings had been sent to them.
pub spec data Recall { sheet: SheetId, drawing: Revision?, sent_before: Int }

pub type Holdings {
  pub readonly sheets: Map<SheetId, Holding> = Map(),
  // These had `replaces_construction` until their own notices came. If an old draft of one is then
  // sent again, it stands in for nothing, so drafts may replace it and it mustn't get that flag.
  // All that's left is that they're never sent the sheet's last draft while they wait.
  pub readonly once_favored: Set<SheetId> = Set(),
  // The latest revision that a recall has taken of each sheet. Packets never have an earlier one.
  pub readonly latest_recalled: Map<SheetId, Revision> = Map(),
  // Only the claims use these, to speak of every drawing that was sent and every one taken back.
  pub readonly ever_sent: ProofOnly<List<(SheetId, Revision)>> = proof_only([]),
  pub readonly ever_recalled: ProofOnly<List<Recall>> = proof_only([]),
}
  // They're never thought to have a drawing that they weren't sent.
  claim every sheet, holding in @sheets {
    if holding.drawing is some(revision) { @ever_sent.has((sheet, revision)) }
  }

  // `latest_recalled` has only drawings that a recall took, and no recall took a later one.
  claim every sheet, revision in @latest_recalled {
    @was_recalled(sheet, revision) and @ever_sent.has((sheet, revision))
  }

  claim every recall in @ever_recalled {
    if recall.drawing is some(taken) {
      @latest_recalled.get(recall.sheet) is some(latest) and not taken.is_later_than(latest)
    }
  }

// Whether only a construction drawing will do.
pub fn Holding.needs_construction(self) -> Bool {
  claim result
    == (@replaces_construction or (@drawing is some(held) and held.stage == :construction))

  @replaces_construction or @drawing?.stage == :construction
}

pub fn Holding.is_behind(self, revision: Revision) -> Bool {
  claim result == not (@drawing is some(held) and not revision.is_later_than(held))

  if @drawing is some(held) { revision.is_later_than(held) } else { true }
}

pub fn Holdings.new() -> Holdings { Holdings {} }

// What they have of a sheet, which may be nothing.
pub spec fn Holdings.of(self, sheet: SheetId) -> Holding { @sheets.get(sheet) else Holding {} }

// Whether a notice ever took a construction drawing from them in favor of this sheet.
pub spec fn Holdings.is_favored(self, sheet: SheetId) -> Bool {
  @of(sheet).replaces_construction or @once_favored.has(sheet)
}

// Whether they hold or are owed `next`, or a sheet that it will replace. For the construction
// stage, that has to be a holding that no draft can replace.
pub spec fn Holdings.lead_to(self, register: Register, next: SheetId, stage: Stage) -> Bool {
  any sheet, holding in @sheets {
    register.is_replacement(sheet, next) and (stage == :draft or holding.needs_construction())
  }
}

// Whether, since the drawing at this place in `ever_sent`, a recall has taken `next` from them, or
// a sheet that it replaces.
pub spec fn Holdings.is_recalled_since(self, register: Register, at: Int, next: SheetId) -> Bool {
  any recall in @ever_recalled {
    at < recall.sent_before and register.is_replacement(recall.sheet, next)
  }
}

// Whether any recall took this drawing from them.
pub spec fn Holdings.was_recalled(self, sheet: SheetId, revision: Revision) -> Bool {
  any recall in @ever_recalled { recall.sheet == sheet and recall.drawing == revision }
}

// Whether they have, or are still due, every replacement of every drawing that they were ever sent,
// apart from what's been recalled since.
pub spec fn Holdings.are_due_every_replacement(self, register: Register) -> Bool {
  every at, sent in @ever_sent {
    every next: SheetId {
      if register.is_replacement(sent.0, next) {
        @lead_to(register, next, sent.1.stage) or @is_recalled_since(register, at, next)
      }
    }
  }
}

// Whether nothing that they were ever sent is later than its sheet's latest revision.
pub spec fn Holdings.are_released(self, register: Register) -> Bool {
  every sheet: SheetId, revision: Revision {
    if @ever_sent.has((sheet, revision)) {
      register.latest.get(sheet) is some(latest) and not revision.is_later_than(latest)
    }
  }
}

// Whether they no longer have this sheet, and have just the other drawings that they had before.
pub spec fn Holdings.gave_up(self, sheet: SheetId, before: Holdings) -> Bool {
  not @sheets.has(sheet) and every other: SheetId {
    other == sheet or @of(other).drawing == before.of(other).drawing
  }
}

// Whether nothing is left of these sheets, and every other is held, owed and favored as before.
pub spec fn Holdings.lost_just(self, matched: [SheetId], before: Holdings) -> Bool {
  every sheet: SheetId {
    @sheets.get(sheet) == (if matched.has(sheet) { none } else { before.sheets.get(sheet) })
      and @once_favored.has(sheet) == (before.once_favored.has(sheet) and not matched.has(sheet))
  }
}

// Whether just the drawings that they held of these sheets have been added to what was recalled.
pub spec fn Holdings.noted_just(self, matched: [SheetId], before: Holdings) -> Bool {
  every sheet: SheetId, revision: Revision {
    @was_recalled(sheet, revision)
      == (before.was_recalled(sheet, revision)
        or (matched.has(sheet) and before.of(sheet).drawing == revision))
  }
}

// Whether they have neither this revision of the sheet nor a later one.
pub fn Holdings.lacks(self, sheet: SheetId, revision: Revision) -> Bool {
  if @sheets.get(sheet) is some(holding) { holding.is_behind(revision) } else { true }
}

// Whoever has been sent two revisions of a sheet works from the later one.
pub fn Holdings.receive(edit self, sheet: SheetId, revision: Revision) {
  // Only a construction drawing takes the place of a construction drawing.
  claim if (old self).of(sheet).drawing is some(before) and before.stage == :construction {
    @of(sheet).drawing is some(after) and after.stage == :construction
  }

  claim @sheets.get(sheet)
    == if (old self).of(sheet).is_behind(revision) {
      some(Holding { ..(old self).of(sheet), drawing: revision })
    } else {
      (old @sheets).get(sheet)
    }

  claim every other: SheetId {
    other == sheet or @sheets.get(other) == (old @sheets).get(other)
  }

  claim identical(@once_favored, old @once_favored)
  claim @ever_sent == old @ever_sent + [(sheet, revision)]
  claim every register: Register {
    if (old self).are_due_every_replacement(register) { @are_due_every_replacement(register) }
  }

  @ever_sent = proof_only(@ever_sent + [(sheet, revision)])
  edit holding = @sheets.get_or_insert(sheet, Holding {})
  if holding.is_behind(revision) { holding.drawing = revision }
}

// Takes a retired sheet out of their hands. They're still owed any replacement that they don't
// have, so a notice that was sent with only some of a split's successors doesn't lose the rest.
pub fn Holdings.receive_notice(edit self, sheet: SheetId, replacements: Set<SheetId>) {
  // Every replacement is then held or owed, and no other drawing is lost or changed.
  claim replacements.has(sheet) or not @sheets.has(sheet)
  claim if (old @sheets).has(sheet) {
    every next in replacements { @sheets.has(next) }
  }

  claim every other: SheetId {
    other == sheet or @of(other).drawing == (old self).of(other).drawing
  }

  // Nothing else is added or lost.
  claim every other: SheetId {
    @sheets.has(other)
      == ((other != sheet and (old @sheets).has(other))
        or (replacements.has(other) and (old @sheets).has(sheet)))
  }

  // A sheet is owed for construction just if it was before, or it replaces one that had to be.
  claim every other: SheetId {
    @of(other).replaces_construction
      == ((other != sheet and (old self).of(other).replaces_construction)
        or (replacements.has(other) and (old self).of(sheet).needs_construction()))
  }

  // That's never forgotten, even for the sheet that's taken away.
  claim every other: SheetId {
    @is_favored(other)
      == ((old self).is_favored(other)
        or (replacements.has(other) and (old self).of(sheet).needs_construction()))
  }

  claim @ever_sent == old @ever_sent
  claim every register: Register {
    if (old self).are_due_every_replacement(register) and every next: SheetId {
      replacements.has(next) == register.is_replacement(sheet, next)
    } {
      @are_due_every_replacement(register)
    }
  } by {
    prove every next in replacements { register.is_replacement(next, next) } by {
      register.descends_from_itself(next)
    }
  }

  given_up = @sheets.swap_remove(sheet) else return
  if given_up.replaces_construction { @once_favored.add(sheet) }
  for replacement in replacements {
    edit holding = @sheets.get_or_insert(replacement, Holding {})
    if given_up.needs_construction() { holding.replaces_construction = true }
  }
}

// They no longer hold these sheets or are owed them, and no notice counts as in their favor.
pub fn Holdings.receive_recall(edit self, matched: [SheetId]) {
  claim @lost_just(matched, old self) and @noted_just(matched, old self)
  claim @ever_sent == old @ever_sent
  claim every register: Register {
    if (old self).are_due_every_replacement(register) { @are_due_every_replacement(register) }
  }

  for sheet in matched { @lose_to_recall(sheet) }
}

fn Holdings.lose_to_recall(edit self, sheet: SheetId) {
  claim @lost_just([sheet], old self) and @noted_just([sheet], old self)
  claim @ever_sent == old @ever_sent
  claim every register: Register {
    if (old self).are_due_every_replacement(register) { @are_due_every_replacement(register) }
  }

  @once_favored.swap_remove(sheet)
  taken = @sheets.swap_remove(sheet) else return
  @ever_recalled = proof_only(
    @ever_recalled + [Recall { sheet, drawing: taken.drawing, sent_before: @ever_sent.size }]
  )
  drawing = taken.drawing else return
  edit latest = @latest_recalled.get_or_insert(sheet, drawing)
  if drawing.is_later_than(latest) { latest = drawing }
}
