// Proves that one round of packets is enough, and that sending some sheets first changes nothing.
part of packets

// What someone holds once their packet is logged. The program doesn't call this: it makes the calls
// that replaying the packet's lines does, so that there can be claims about them.
pub fn after_logging(register: Register, holdings: Holdings, listed: Listed) -> Holdings {
  // There's nothing more to send.
  claim if packet_for(register, result, listed) returns left { left.is_empty() }

  // What was waiting still is, and all else is current.
  claim every sheet: SheetId {
    if holdings.sheets.has(sheet) and must_wait(register, holdings, sheet) {
      result.sheets.has(sheet) and must_wait(register, result, sheet)
    } else {
      not result.sheets.has(sheet) or is_current(register, result, sheet)
    }
  }

  // Waiting or not, nobody is left on an earlier revision of a sheet than its last, unless that's a
  // draft that would take the place of a construction drawing.
  claim every sheet: SheetId {
    if result.of(sheet).drawing is some(held)
        and register.latest.get(sheet) is some(last)
        and last.is_later_than(held) {
      last.stage == :draft and holdings.is_favored(sheet)
    }
  }

  // They hold the latest revision of every sheet that's due by their list, unless it replaces
  // something of theirs that's waiting.
  claim every next: SheetId {
    if is_due_by_list(register, listed, next) {
      has_latest(register, result, next) or any sheet, _ in result.sheets {
        register.is_replacement(sheet, next) and must_wait(register, result, sheet)
      }
    }
  }

  claim every sheet: SheetId {
    is_delivered(register, listed, :all, holdings, result, sheet)
  }

  logged = after_packet(register, holdings, listed, :all)
  proof delivery_settles(register, listed, holdings, logged)
  logged
}

// The same, for just the chosen part of their packet.
pub fn after_logging_chosen(
  register: Register,
  holdings: Holdings,
  listed: Listed,
  chosen: Chosen,
) -> Holdings {
  // The same choice has nothing more to send.
  claim if chosen_packet(register, result, listed, chosen) returns left { left.is_empty() }

  // They need just the rest.
  claim needs_the_rest(register, listed, chosen, holdings, result)

  // Once that's logged too, they hold and are owed just what one whole packet would have left them.
  claim if after_logging(register, result, listed) returns staged
      and after_logging(register, holdings, listed) returns at_once {
    every sheet: SheetId {
      staged.sheets.has(sheet) == at_once.sheets.has(sheet)
        and staged.of(sheet).drawing == at_once.of(sheet).drawing
    }
  }

  logged = after_packet(register, holdings, listed, chosen)
  proof delivery_leaves_the_rest(register, listed, chosen, holdings, logged)
  logged
}

spec fn needs_the_rest(
  register: Register,
  listed: Listed,
  chosen: Chosen,
  before: Holdings,
  after: Holdings,
) -> Bool {
  every sheet: SheetId {
    needs(register, after, listed, sheet)
        == (needs(register, before, listed, sheet) and not chosen.has(sheet))
      and needs_notice(register, after, sheet)
        == (needs_notice(register, before, sheet)
          and not gets_notice(register, before, chosen, sheet))
  }
}

fn after_packet(register: Register, before: Holdings, listed: Listed, chosen: Chosen) -> Holdings {
  claim every sheet: SheetId {
    is_delivered(register, listed, chosen, before, result, sheet)
  }

  packet = chosen_packet(register, before, listed, chosen)
  after_notices(register, after_sheets(register, before, packet.sheets), packet.notices)
}

fn after_sheets(register: Register, before: Holdings, sheets: [SheetId]) -> Holdings {
  claim got_sheets(register, before, result, sheets)
  claim identical(result.once_favored, before.once_favored)

  var after = copy before
  for sheet in sheets { after.receive(sheet, register.latest[sheet]) }

  after
}

spec fn got_sheets(
  register: Register,
  before: Holdings,
  after: Holdings,
  sheets: [SheetId],
) -> Bool {
  every sheet: SheetId {
    if sheets.has(sheet) and not has_latest(register, before, sheet) {
      after.sheets.get(sheet) == Holding { ..before.of(sheet), drawing: register.latest.get(sheet) }
    } else {
      after.sheets.get(sheet) == before.sheets.get(sheet)
    }
  }
}

fn after_notices(register: Register, before: Holdings, notices: [SheetId]) -> Holdings {
  proved require every sheet in notices { is_replaced(register, before, sheet) }
  claim got_notices(register, before, result, notices)

  var after = copy before
  for at, sheet in notices {
    invariant got_notices(register, before, after, notices[..at])

    after.receive_notice(sheet, register.replacements(sheet))
  }

  after
}

// Whether the sheet is retired, and they have every replacement, each of which is fit to be one.
spec fn is_replaced(register: Register, holdings: Holdings, sheet: SheetId) -> Bool {
  register.retired.has(sheet) and every next: SheetId {
    if register.is_replacement(sheet, next) {
      holdings.sheets.has(next)
        and (is_for_construction(register, next) or not holdings.of(sheet).needs_construction())
    }
  }
}

spec fn got_notices(
  register: Register,
  before: Holdings,
  after: Holdings,
  notices: [SheetId],
) -> Bool {
  (every sheet: SheetId { after.is_favored(sheet) or not before.is_favored(sheet) })
    and (every sheet, _ in register.retired { after.is_favored(sheet) == before.is_favored(sheet) })
    and every sheet: SheetId {
      if notices.has(sheet) {
        not after.sheets.has(sheet)
      } else if is_for_construction(register, sheet) and not register.retired.has(sheet) {
        after.sheets.has(sheet) == before.sheets.has(sheet)
          and after.of(sheet).drawing == before.of(sheet).drawing
      } else {
        after.sheets.get(sheet) == before.sheets.get(sheet)
      }
    }
}

// How the chosen part of the packet changes their holding of one sheet.
spec fn is_delivered(
  register: Register,
  listed: Listed,
  chosen: Chosen,
  before: Holdings,
  after: Holdings,
  sheet: SheetId,
) -> Bool {
  if gets_notice(register, before, chosen, sheet) { return not after.sheets.has(sheet) }
  is_sent = chosen.has(sheet) and needs(register, before, listed, sheet)
  after.sheets.has(sheet) == (is_sent or before.sheets.has(sheet))
    and (after.is_favored(sheet) or not before.is_favored(sheet))
    and (after.is_favored(sheet) == before.is_favored(sheet) or not register.retired.has(sheet))
    and after.of(sheet).drawing
      == (if is_sent { register.latest.get(sheet) } else { before.of(sheet).drawing })
    and (after.of(sheet).replaces_construction == before.of(sheet).replaces_construction
      or (is_for_construction(register, sheet) and not register.retired.has(sheet)))
}

// What was waiting still is, and nothing else has started to.
proof fn delivery_keeps_waits(
  register: Register,
  listed: Listed,
  chosen: Chosen,
  before: Holdings,
  after: Holdings,
) {
  require every sheet: SheetId { is_delivered(register, listed, chosen, before, after, sheet) }
  claim every sheet: SheetId {
    if must_wait(register, before, sheet) { must_wait(register, after, sheet) }
  }

  claim every sheet: SheetId {
    if must_wait(register, after, sheet) { must_wait(register, before, sheet) }
  }

  prove every sheet: SheetId, next: SheetId {
    if not register.retired.has(sheet) { register.is_replacement(sheet, next) == (next == sheet) }
  } by {
    register.replaces_itself(sheet)
  }

  // A last revision that's for construction can add to what's awaited, but it never ends a wait.
  prove every sheet: SheetId, next: SheetId {
    if register.is_replacement(sheet, next) and not gets_notice(register, before, chosen, sheet) {
      if holds_up(register, before, sheet, next) {
        holds_up(register, after, sheet, next)
      } else {
        is_due_meanwhile(register, before, sheet) or not holds_up(register, after, sheet, next)
      }
    }
  }
}

proof fn delivery_leaves_the_rest(
  register: Register,
  listed: Listed,
  chosen: Chosen,
  before: Holdings,
  after: Holdings,
) {
  require every sheet: SheetId { is_delivered(register, listed, chosen, before, after, sheet) }

  claim needs_the_rest(register, listed, chosen, before, after)
  claim every sheet: SheetId { not gets_notice(register, after, chosen, sheet) }

  delivery_keeps_waits(register, listed, chosen, before, after)
  prove every sheet: SheetId, next: SheetId {
    if not register.retired.has(sheet) { register.is_replacement(sheet, next) == (next == sheet) }
  } by {
    register.replaces_itself(sheet)
  }

  prove every sheet: SheetId {
    is_due_meanwhile(register, after, sheet)
      == (is_due_meanwhile(register, before, sheet) and not chosen.has(sheet))
  }

  prove every sheet: SheetId {
    is_missing(register, after, listed, sheet)
      == (is_missing(register, before, listed, sheet) and not chosen.has(sheet))
  }
}

// When every sheet is chosen, there's no rest.
proof fn delivery_settles(register: Register, listed: Listed, before: Holdings, after: Holdings) {
  require every sheet: SheetId { is_delivered(register, listed, :all, before, after, sheet) }
  claim every sheet: SheetId {
    must_wait(register, after, sheet) == must_wait(register, before, sheet)
  }

  claim every sheet, _ in after.sheets {
    must_wait(register, after, sheet) or is_current(register, after, sheet)
  }

  claim every sheet: SheetId {
    not needs(register, after, listed, sheet) and not needs_notice(register, after, sheet)
  }

  delivery_keeps_waits(register, listed, :all, before, after)
  delivery_leaves_the_rest(register, listed, :all, before, after)
  prove every sheet: SheetId {
    if not register.retired.has(sheet) { register.is_replacement(sheet, sheet) }
  } by {
    register.descends_from_itself(sheet)
  }
}
