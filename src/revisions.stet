// Revisions, and the order between them. The scheme module turns labels into these.

pub type Stage = draft | construction

// A place in the firm's scheme: which of its series, and which number in that series. It has no
// label, so that nothing can order revisions by how they're spelled.
pub data Revision { stage: Stage, series: Size, number: Int }

pub fn Revision.is_later_than(self, other: Revision) -> Bool {
  // Every construction revision is later than every draft.
  claim if @stage != other.stage { result == (@stage == :construction) }

  // Within a stage, the order is the scheme's.
  claim if @stage == other.stage {
    result == (@series > other.series or (@series == other.series and @number > other.number))
  }

  if @stage != other.stage { return @stage == :construction }
  (@series, @number) > (other.series, other.number)
}
