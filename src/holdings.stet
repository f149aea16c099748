// What one recipient holds, and how transmittals change that.
import ./register { Register, SheetId }
import ./revisions { Revision, Stage }

// A sheet is promised when a notice has named it as a replacement, but it hasn't been sent. The
// stage is that of the drawing that it replaces.
pub type Holding = drawing(Revision) | promised(Stage)

pub type Holdings { pub readonly sheets: Map<SheetId, Holding> = Map() }

pub fn Holding.stage(self) -> Stage {
  match self {
    :drawing(revision) => revision.stage
    :promised(stage) => stage
  }
}

pub fn Holding.is_behind(self, revision: Revision) -> Bool {
  match self {
    :drawing(held) => revision.is_later_than(held)
    :promised(_) => true
  }
}

pub fn Holdings.new() -> Holdings { Holdings {} }

// Whether they have neither this revision of the sheet nor a later one.
pub fn Holdings.lacks(self, sheet: SheetId, revision: Revision) -> Bool {
  if @sheets.get(sheet) is some(holding) { holding.is_behind(revision) } else { true }
}

// Whoever has been sent two revisions of a sheet works from the later one.
pub fn Holdings.receive(edit self, sheet: SheetId, revision: Revision) {
  // Only a construction drawing takes the place of a construction drawing.
  claim if (old @sheets).get(sheet) is some(:drawing(before)) and before.stage == :construction {
    @sheets.get(sheet) is some(:drawing(after)) and after.stage == :construction
  }

  claim @sheets.get(sheet)
    == if (old self).lacks(sheet, revision) {
      some(:drawing(revision))
    } else {
      (old @sheets).get(sheet)
    }

  claim every other: SheetId {
    other == sheet or @sheets.get(other) == (old @sheets).get(other)
  }

  if @lacks(sheet, revision) { @sheets[sheet] = :drawing(revision) }
}

// Takes a retired sheet out of their hands. They're still owed any replacement that they don't
// have, so a notice that was sent with only some of a split's successors doesn't lose the rest.
pub fn Holdings.receive_notice(edit self, sheet: SheetId, replacements: Set<SheetId>) {
  // Every replacement is then held or promised, and no other drawing is lost or changed.
  claim replacements.has(sheet) or not @sheets.has(sheet)
  claim if (old @sheets).has(sheet) {
    every next in replacements { @sheets.has(next) }
  }

  claim every other, holding in old @sheets {
    if other != sheet and holding is :drawing(_) { @sheets.get(other) == holding }
  }

  given_up = @sheets.swap_remove(sheet) else return
  for replacement in replacements {
    if @sheets.get(replacement) is none | some(:promised(:draft)) {
      @sheets[replacement] = :promised(given_up.stage())
    }
  }
}
