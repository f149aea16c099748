// Which sheets one recipient is listed for, and how the history's lines change that.
import ./patterns { Pattern }
import ./register { SheetId }
import ./revisions { Stage }

// What a pattern with a * says of sheets that appear later. A recall has no stage.
data Ruling { order: Int, stage: Stage? }

// Each sheet is due once its latest revision has reached this stage.
pub type Listed = Map<SheetId, Stage>

pub type DistributionList {
  pub readonly sheets: Listed = Map(),
  rulings: Map<Text, Ruling> = Map(),  // The last one for each beginning.
  ruling_count: Int = 0,
}
  claim every _, ruling in @rulings { ruling.order < @ruling_count }

pub fn DistributionList.new() -> DistributionList { DistributionList {} }

// Everyone's lists. Someone who was never listed has none, so they cost a split nothing.
pub type Lists = Map<Size, DistributionList>

// The sheets that this recipient is listed for, each with its stage.
pub fn listed_for(lists: Lists, recipient: Size) -> Listed {
  if lists.get(recipient) is some(list) { list.sheets } else { Map() }
}

// Whether the last ruling for any of these beginnings gave this stage, or none if there's been
// none.
pub spec fn DistributionList.rules(self, beginnings: [Text], stage: Stage?) -> Bool {
  if every beginning in beginnings { not @rulings.has(beginning) } { return stage is none }
  any beginning in beginnings {
    @rulings.get(beginning) is some(last) and last.stage == stage and every other in beginnings {
      other == beginning or not (@rulings.get(other) is some(ruling) and ruling.order > last.order)
    }
  }
}

// Whether these sheets now have this stage, and every other is listed as it was.
pub spec fn DistributionList.was_set(
  self,
  sheets: [SheetId],
  stage: Stage?,
  before: Listed,
) -> Bool {
  every sheet: SheetId {
    @sheets.get(sheet) == if sheets.has(sheet) { stage } else { before.get(sheet) }
  }
}

// Lists the matching sheets from this stage on, or with none takes them off the list.
pub fn DistributionList.set(edit self, pattern: Pattern, stage: Stage?) {
  claim @was_set(pattern.sheets, stage, old @sheets)

  // A pattern with a * now decides for the later sheets that it matches, and for no others.
  claim every beginnings: List<Text>, ruled: Stage? {
    @rules(beginnings, ruled)
      == if pattern.beginning is some(beginning) and beginnings.has(beginning) {
        ruled == stage
      } else {
        (old self).rules(beginnings, ruled)
      }
  }

  for sheet in pattern.sheets { @set_sheet(sheet, stage) }
  if pattern.beginning is some(beginning) {
    @rulings[beginning] = Ruling { order: @ruling_count, stage }
    @ruling_count += 1
  }
}

// Call this when a sheet is first named, with the patterns' beginnings that match it.
pub fn DistributionList.add_sheet(edit self, sheet: SheetId, beginnings: [Text]) {
  claim (old @sheets).has(sheet) or @rules(beginnings, @sheets.get(sheet))
  claim @was_set([sheet], @sheets.get(sheet), old @sheets)
  claim identical(@rulings, old @rulings)

  var last: Ruling? = none
  for at, beginning in beginnings {
    invariant if last is some(found) {
      any done in beginnings[..at] { @rulings.get(done) == found }
    }

    invariant every done in beginnings[..at] {
      if @rulings.get(done) is some(ruling) { last is some(found) and ruling.order <= found.order }
    }

    ruling = @rulings.get(beginning) else continue
    if not (last is some(other) and other.order > ruling.order) { last = ruling }
  }

  if last is some(ruling) { @set_sheet(sheet, ruling.stage) }
}

// A successor that's listed already keeps its own stage.
pub fn DistributionList.follow_split(edit self, sheet: SheetId, successors: [SheetId]) {
  claim every next: SheetId {
    @sheets.get(next)
      == if successors.has(next) and not (old @sheets).has(next) {
        (old @sheets).get(sheet)
      } else {
        (old @sheets).get(next)
      }
  }

  claim identical(@rulings, old @rulings)

  stage = @sheets.get(sheet) else return
  for successor in successors {
    if not @sheets.has(successor) { @sheets[successor] = stage }
  }
}

fn DistributionList.set_sheet(edit self, sheet: SheetId, stage: Stage?) {
  if stage is some(due_from) { @sheets[sheet] = due_from } else { @sheets.swap_remove(sheet) }
}
