// Short ways to write values in tests.
import ./register { Register, SheetId }
import ./revisions { Revision }

pub fn draft(number: Int) -> Revision { Revision { stage: :draft, series: 0, number } }

pub fn construction(number: Int) -> Revision {
  Revision { stage: :construction, series: 1, number }
}

// Releases these revisions, and then retires these sheets in order.
pub fn register_of(
  revisions: [(SheetId, Revision)],
  retirements: [(SheetId, List<SheetId>)] = [],
) -> Register {
  var register = Register.new()
  for (sheet, revision) in revisions { register.release(sheet, revision) }
  for (sheet, successors) in retirements { register.retire(sheet, successors) }
  register
}
