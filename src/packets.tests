import ./fixtures { construction, draft, register_of }
import ./revisions { Revision }

fn holding(drawings: [(SheetId, Revision)]) -> Holdings {
  var holdings = Holdings.new()
  for (sheet, revision) in drawings { holdings.receive(sheet, revision) }
  holdings
}

// The packet for someone who's on no list.
fn unlisted_packet(register: Register, holdings: Holdings) -> Packet {
  packet_for(register, holdings, Map())
}

fn part_for(register: Register, holdings: Holdings, sheets: [SheetId]) -> Packet {
  chosen_packet(register, holdings, Map(), :only(Set.of(sheets)))
}

test "an outdated sheet is replaced, and one that they never had isn't sent" {
  register = register_of([(1, construction(10)), (2, draft(1)), (3, draft(1))])
  expect unlisted_packet(register, holding([(1, each(construction(9), draft(20))), (2, draft(1))]))
    == Packet { sheets: [1], notices: [] }
}

test "a draft that's released after a construction drawing isn't sent" {
  register = register_of([(1, construction(0)), (1, draft(5))])
  expect unlisted_packet(register, holding([(1, construction(0))])).is_empty()
}

test "a withdrawn sheet gets a notice, and not its last revision" {
  register = register_of([(1, construction(2))], [(1, [])])
  expect unlisted_packet(register, holding([(1, construction(1))]))
    == Packet { sheets: [], notices: [1] }
}

test "a successor is sent once, however many sheets lead to it" {
  register = register_of(
    [(4, draft(2)), (5, draft(1)), (6, draft(1))],
    [(1, [3, 4]), (2, [4, 5]), (3, [5, 6])],
  )
  expect unlisted_packet(register, holding([(2, draft(1)), (1, draft(1)), (4, draft(1))]))
    == Packet { sheets: [4, 5, 6], notices: [1, 2] }
}

test "a successor that they already have isn't sent again" {
  register = register_of([(2, draft(1)), (3, draft(1))], [(1, [2, 3])])
  expect unlisted_packet(register, holding([(1, draft(1)), (2, draft(1))]))
    == Packet { sheets: [3], notices: [1] }
}

test "a split construction drawing stays until every successor is for construction" {
  var register = register_of([(2, construction(0))], [(1, [2, 3])])
  builder = holding([(1, construction(1))])
  reviewer = holding([(1, draft(1))])
  whole_split = Packet { sheets: [2, 3], notices: [1] }
  expect unlisted_packet(register, builder).is_empty()
    and unlisted_packet(register, reviewer).is_empty()

  register.release(3, draft(1))
  expect unlisted_packet(register, builder).is_empty()
    and unlisted_packet(register, reviewer) == whole_split

  register.release(3, construction(0))
  expect unlisted_packet(register, builder) == whole_split
}

test "a split sheet's last revision is sent only to a holder who's behind and has to wait" {
  register = register_of([(1, construction(2)), (2, draft(1))], [(1, [2])])
  expect unlisted_packet(register, holding([(1, construction(1))]))
    == Packet { sheets: [1], notices: [] }
  expect unlisted_packet(register, holding([(1, construction(2))])).is_empty()
  expect unlisted_packet(register, holding([(1, draft(1))])) == Packet { sheets: [2], notices: [1] }

  var owed = holding([(0, construction(1))])
  owed.receive_notice(0, Set.of([1]))
  expect unlisted_packet(register, owed).is_empty()

  owed.receive(1, draft(1))
  expect unlisted_packet(register, owed) == Packet { sheets: [1], notices: [] }
}

test "a draft's holder who's sent its last revision for construction then waits for construction" {
  var register = register_of([(1, construction(0))], [(1, [2])])
  var reviewer = holding([(1, draft(1))])
  expect unlisted_packet(register, reviewer) == Packet { sheets: [1], notices: [] }

  reviewer.receive(1, construction(0))
  register.release(2, draft(1))
  expect unlisted_packet(register, reviewer).is_empty()

  register.release(2, construction(0))
  expect unlisted_packet(register, reviewer) == Packet { sheets: [2], notices: [1] }
}

test "a draft that's sent again after its own notice stands in for no construction drawing" {
  register = register_of([(2, draft(1)), (3, draft(1))], [(1, [2]), (2, [3])])
  var builder = holding([(1, construction(1)), (3, draft(1))])
  builder.receive_notice(1, Set.of([2]))
  builder.receive(2, draft(1))
  expect unlisted_packet(register, builder).is_empty()

  builder.receive_notice(2, Set.of([3]))
  builder.receive(2, draft(1))
  expect unlisted_packet(register, builder) == Packet { sheets: [], notices: [2] }
}

test "recipients with the same needs share a transmittal, and nobody is on two" {
  register = register_of([(1, draft(3)), (2, draft(3))])
  everyone = [
    holding([(1, draft(1)), (2, draft(1))]),
    holding([(1, draft(3))]),
    holding([(1, draft(1)), (2, draft(3))]),
    holding([(2, draft(2)), (1, draft(2))]),
  ]
  expect plan(register, everyone, Map(), :all) == [
    Transmittal { recipients: [0, 3], packet: Packet { sheets: [1, 2], notices: [] } },
    Transmittal { recipients: [2], packet: Packet { sheets: [1], notices: [] } },
  ]
}

test "a list adds the sheets in use that have reached its stage, and that they don't have" {
  register = register_of(
    [(1, draft(1)), (2, draft(1)), (3, construction(0)), (4, construction(0)), (5, draft(1))],
    [(5, [6])],
  )
  listed: Listed = Map.of_pairs([
    (1, :draft),
    (2, :construction),
    (3, :construction),
    (4, :draft),
    (5, :draft),
    (6, :draft),
  ])
  expect packet_for(register, holding([(4, construction(0))]), listed)
    == Packet { sheets: [1, 3], notices: [] }
}

test "a list sends no successor of a sheet that's held or owed, while the split waits" {
  register = register_of([(3, construction(0)), (4, draft(1))], [(1, [2]), (2, [3, 4])])
  listed: Listed = Map.of_pairs([(3, :draft), (4, :draft)])
  var builder = holding([(1, construction(1))])
  expect packet_for(register, builder, listed).is_empty()

  builder.receive_notice(1, Set.of([2]))
  expect packet_for(register, builder, listed).is_empty()

  builder.receive_recall([2])
  expect packet_for(register, builder, listed) == Packet { sheets: [3, 4], notices: [] }
}

test "those whose chosen sheets are the same share a transmittal, and those with none get none" {
  register = register_of([(1, draft(3)), (2, draft(3))])
  everyone = [
    holding([(2, draft(1))]),
    holding([(1, draft(1)), (2, draft(1))]),
    holding([(1, draft(2))]),
  ]
  expect plan(register, everyone, Map(), :only(Set.of([1])))
    == [Transmittal { recipients: [1, 2], packet: Packet { sheets: [1], notices: [] } }]
}

test "a chosen notice is kept back until each successor is chosen or held" {
  register = register_of([(3, construction(0)), (4, construction(0))], [(1, [2, 3]), (2, [4])])
  var builder = holding([(1, construction(1))])
  expect part_for(register, builder, [1, 2]).is_empty()
  expect part_for(register, builder, [1, 2, 3]) == Packet { sheets: [3], notices: [] }
  expect part_for(register, builder, [3, 4]) == Packet { sheets: [3, 4], notices: [] }
  expect part_for(register, builder, [1, 3, 4]) == Packet { sheets: [3, 4], notices: [1] }

  builder.receive(4, construction(0))
  expect part_for(register, builder, [1, 3]) == Packet { sheets: [3], notices: [1] }
}

test "a chosen notice doesn't leave a draft in place of a construction drawing" {
  register = register_of([(2, construction(0))], [(1, [2])])
  expect part_for(register, holding([(1, construction(1)), (2, draft(1))]), [1]).is_empty()
}
