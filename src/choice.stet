// Which sheets go out in this run.
import ./register { SheetId }

pub type Chosen = all | only(Set<SheetId>)

pub fn Chosen.has(self, sheet: SheetId) -> Bool {
  match self {
    :all => true
    :only(sheets) => sheets.has(sheet)
  }
}
