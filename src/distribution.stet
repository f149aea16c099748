// Which sheets one recipient is listed for, and how the history's lines change that.
import ./patterns { Pattern }
import ./register { SheetId }
import ./revisions { Stage }

// What a pattern with a * says of sheets that appear later. A recall has no stage.
data Ruling { order: Int, stage: Stage? }

// Each sheet is due once its latest revision has reached this stage.
pub type Listed = Map<SheetId, Stage>

pub type DistributionList {
  pub readonly sheets: Listed = Map(),
  rulings: Map<Text, Ruling> = Map(),  // The last one for each beginning.
  ruling_count: Int = 0,
}

pub fn DistributionList.new() -> DistributionList { DistributionList {} }

// Everyone's lists. Someone who was never listed has none, so they cost a split nothing.
pub type Lists = Map<Size, DistributionList>

// The sheets that this recipient is listed for, each with its stage.
pub fn listed_for(lists: Lists, recipient: Size) -> Listed {
  if lists.get(recipient) is some(list) { list.sheets } else { Map() }
}

// Lists the matching sheets from this stage on, or with none takes them off the list.
pub fn DistributionList.set(edit self, pattern: Pattern, stage: Stage?) {
  for sheet in pattern.sheets { @set_sheet(sheet, stage) }
  if pattern.beginning is some(beginning) {
    @rulings[beginning] = Ruling { order: @ruling_count, stage }
    @ruling_count += 1
  }
}

// Call this when a sheet is first named, with the patterns' beginnings that match it.
pub fn DistributionList.add_sheet(edit self, sheet: SheetId, beginnings: [Text]) {
  var last: Ruling? = none
  for beginning in beginnings {
    ruling = @rulings.get(beginning) else continue
    if not (last is some(other) and other.order > ruling.order) { last = ruling }
  }

  if last is some(ruling) { @set_sheet(sheet, ruling.stage) }
}

// A successor that's listed already keeps its own stage.
pub fn DistributionList.follow_split(edit self, sheet: SheetId, successors: [SheetId]) {
  stage = @sheets.get(sheet) else return
  for successor in successors {
    if not @sheets.has(successor) { @sheets[successor] = stage }
  }
}

fn DistributionList.set_sheet(edit self, sheet: SheetId, stage: Stage?) {
  if stage is some(due_from) { @sheets[sheet] = due_from } else { @sheets.swap_remove(sheet) }
}
