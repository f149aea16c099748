// Works out what to send to whom.
part proofs/packets

import ./choice { Chosen }
import ./distribution { Listed, Lists, listed_for }
import ./holdings { Holding, Holdings }
import ./register { Register, SheetId }
import ./standing {
  holds_up, is_current, is_due_by_list, is_due_meanwhile, is_missing, missing_sheets, must_wait,
  standing_of,
}

// What one recipient is handed: sheets at their latest revisions, and notices for retired sheets.
// Both lists are sorted, so that packets with the same contents are equal.
pub data Packet { sheets: List<SheetId>, notices: List<SheetId> }

// The recipients are positions in the list that `plan` was given.
pub data Transmittal { recipients: List<Size>, packet: Packet }

pub fn Packet.is_empty(self) -> Bool {
  // `plan`'s claims rely on this to say who needs a packet.
  claim result == (@sheets.size + @notices.size == 0)

  @sheets.is_empty() and @notices.is_empty()
}

// They need a sheet if it replaces something of theirs that needn't wait, and they don't have its
// latest revision. They also need the last revision of a split sheet that's due while they wait,
// and what's missing by their list.
pub spec fn needs(register: Register, holdings: Holdings, listed: Listed, next: SheetId) -> Bool {
  is_due_meanwhile(register, holdings, next)
    or is_missing(register, holdings, listed, next)
    or (not has_latest(register, holdings, next) and any sheet, _ in holdings.sheets {
      register.is_replacement(sheet, next) and not must_wait(register, holdings, sheet)
    })
}

pub spec fn has_latest(register: Register, holdings: Holdings, sheet: SheetId) -> Bool {
  holdings.of(sheet).drawing is some(held)
    and register.latest.get(sheet) is some(latest)
    and not latest.is_later_than(held)
}

pub spec fn needs_notice(register: Register, holdings: Holdings, sheet: SheetId) -> Bool {
  register.retired.has(sheet)
    and holdings.sheets.has(sheet)
    and not must_wait(register, holdings, sheet)
}

pub spec fn is_for_construction(register: Register, sheet: SheetId) -> Bool {
  register.latest.get(sheet) is some(latest) and latest.stage == :construction
}

pub fn packet_for(register: Register, holdings: Holdings, listed: Listed) -> Packet {
  // The packet has just what they need, once each.
  claim every next: SheetId {
    result.sheets.has(next) == needs(register, holdings, listed, next)
  }

  claim every sheet: SheetId {
    result.notices.has(sheet) == needs_notice(register, holdings, sheet)
  }

  // It's empty just if they need nothing.
  claim if result.is_empty() {
    every sheet: SheetId {
      not needs(register, holdings, listed, sheet) and not needs_notice(register, holdings, sheet)
    }
  }

  claim result.is_empty() or any sheet: SheetId {
    needs(register, holdings, listed, sheet) or needs_notice(register, holdings, sheet)
  } by {
    prove if result.sheets.size > 0 { needs(register, holdings, listed, result.sheets[0]) }
    prove if result.notices.size > 0 { needs_notice(register, holdings, result.notices[0]) }
  }

  claim result.sheets.all_distinct(sheet => sheet) and result.notices.all_distinct(sheet => sheet)
  claim result.sheets.is_sorted() and result.notices.is_sorted()

  // Nobody is sent a sheet that has no revision, or a revision that they already have.
  claim every next in result.sheets {
    register.latest.has(next) and not has_latest(register, holdings, next)
  }

  // A retired sheet only goes to someone who holds it and has to wait, and never with its notice.
  claim every sheet in result.sheets {
    if register.retired.has(sheet) {
      holdings.of(sheet).drawing is not none
        and must_wait(register, holdings, sheet)
        and not result.notices.has(sheet)
    }
  }

  // Nobody is told to give up a sheet and left without one of its successors.
  claim every sheet: SheetId, next: SheetId {
    if result.notices.has(sheet) and register.is_replacement(sheet, next) {
      result.sheets.has(next) or has_latest(register, holdings, next)
    }
  }

  // A construction drawing never gives way to a draft, of the same sheet or of a successor. Nor
  // does one that an earlier notice took away.
  claim every sheet in result.sheets {
    if holdings.of(sheet).needs_construction()
        or (register.retired.has(sheet) and holdings.is_favored(sheet)) {
      is_for_construction(register, sheet)
    }
  }

  claim every sheet: SheetId, next: SheetId {
    if holdings.of(sheet).needs_construction()
        and result.notices.has(sheet)
        and register.is_replacement(sheet, next) {
      is_for_construction(register, next)
    }
  }

  // Whatever their list says, they're sent a draft successor of a construction drawing only in
  // place of another draft.
  claim every sheet: SheetId, next: SheetId {
    if holdings.of(sheet).needs_construction()
        and register.is_replacement(sheet, next)
        and result.sheets.has(next) {
      is_for_construction(register, next) or any other, holding in holdings.sheets {
        register.is_replacement(other, next) and not holding.needs_construction()
      }
    }
  }

  var sheets = missing_sheets(register, holdings, listed), notices = Set<SheetId>()
  for sheet, _ in holdings.sheets {
    invariant every next: SheetId {
      sheets.has(next)
        == (is_missing(register, holdings, listed, next)
          or (not _rest.has(next) and is_due_meanwhile(register, holdings, next))
          or (not has_latest(register, holdings, next) and any done, _ in holdings.sheets {
            not _rest.has(done)
              and register.is_replacement(done, next)
              and not must_wait(register, holdings, done)
          }))
    }

    invariant every done: SheetId {
      notices.has(done) == (not _rest.has(done) and needs_notice(register, holdings, done))
    }

    proof if not register.retired.has(sheet) { register.replaces_itself(sheet) }
    match standing_of(register, holdings, sheet) {
      :current | :waiting(_, none) => {}
      :outdated(_) | :waiting(_, some(_)) => sheets.add(sheet)
      :retired(replacements) => {
        notices.add(sheet)
        sheets.add_all(replacements.filter(next => holdings.lacks(next, register.latest[next])))
      }
    }
  }

  Packet { sheets: sheets.keys().sorted(), notices: notices.keys().sorted() }
}

// Whether each of the sheet's successors is chosen, or is theirs already at its latest revision.
pub spec fn covers_successors(
  register: Register,
  holdings: Holdings,
  chosen: Chosen,
  sheet: SheetId,
) -> Bool {
  every next: SheetId {
    if register.is_replacement(sheet, next) {
      chosen.has(next) or has_latest(register, holdings, next)
    }
  }
}

pub spec fn gets_notice(
  register: Register,
  holdings: Holdings,
  chosen: Chosen,
  sheet: SheetId,
) -> Bool {
  needs_notice(register, holdings, sheet)
    and chosen.has(sheet)
    and covers_successors(register, holdings, chosen, sheet)
}

// Whether they lack the latest revision of a successor that isn't chosen, so that the sheet's
// notice would leave them without it.
pub fn lacks_unchosen(
  register: Register,
  holdings: Holdings,
  chosen: Chosen,
  sheet: SheetId,
) -> Bool {
  claim result == not covers_successors(register, holdings, chosen, sheet)

  register.replacements(sheet).any(next => {
    not chosen.has(next) and holdings.lacks(next, register.latest[next])
  })
}

// The part of their packet that goes out in this run.
pub fn chosen_packet(
  register: Register,
  holdings: Holdings,
  listed: Listed,
  chosen: Chosen,
) -> Packet {
  // It has just the chosen part of what they need, once each, less the notices that are kept back.
  claim every next: SheetId {
    result.sheets.has(next) == (chosen.has(next) and needs(register, holdings, listed, next))
  }

  claim every sheet: SheetId {
    result.notices.has(sheet) == gets_notice(register, holdings, chosen, sheet)
  }

  claim result.sheets.all_distinct(sheet => sheet) and result.notices.all_distinct(sheet => sheet)
  claim result.sheets.is_sorted() and result.notices.is_sorted()

  // It has nothing that a plain update wouldn't send them, and by default it has all of that.
  spec plain = packet_for(register, holdings, listed)
  claim every sheet in result.sheets { plain.sheets.has(sheet) }
  claim every sheet in result.notices { plain.notices.has(sheet) }
  claim if chosen is :all { result == plain }

  // Whatever is chosen, nobody is told to give up a sheet and left without one of its successors,
  // or with a draft in place of a construction drawing.
  claim every sheet: SheetId, next: SheetId {
    if result.notices.has(sheet) and register.is_replacement(sheet, next) {
      (result.sheets.has(next) or has_latest(register, holdings, next))
        and (is_for_construction(register, next) or not holdings.of(sheet).needs_construction())
    }
  }

  whole = packet_for(register, holdings, listed)
  if chosen is :all { return whole }
  Packet {
    sheets: whole.sheets.filter(sheet => chosen.has(sheet)),
    notices: whole.notices.filter(sheet => {
      chosen.has(sheet) and not lacks_unchosen(register, holdings, chosen, sheet)
    }),
  }
}

// Returns one transmittal for each different packet that someone needs, of the chosen sheets.
pub fn plan(
  register: Register,
  everyone: [Holdings],
  lists: Lists,
  chosen: Chosen,
) -> List<Transmittal> {
  // Everyone who needs a packet is on a transmittal, and gets that packet and no other.
  claim every recipient, holdings in everyone {
    chosen_packet(register, holdings, listed_for(lists, recipient), chosen).is_empty()
      or result.any(sent => sent.recipients.has(recipient))
  }

  claim every sent in result {
    every recipient in sent.recipients {
      recipient < everyone.size
        and sent.packet
          == chosen_packet(register, everyone[recipient], listed_for(lists, recipient), chosen)
    }
  }

  // No transmittal could be left out or joined to another, and none lists a recipient twice.
  claim every sent in result {
    not sent.packet.is_empty() and not sent.recipients.is_empty()
  }

  claim result.all_distinct(sent => sent.packet)
  claim every sent in result { sent.recipients.all_distinct(recipient => recipient) }

  packets = List.filled_by(everyone.size, recipient => {
    chosen_packet(register, everyone[recipient], listed_for(lists, recipient), chosen)
  })

  var groups = Map<Packet, List<Size>>()
  for recipient, packet in packets {
    invariant every contents, recipients in groups {
      not contents.is_empty()
        and not recipients.is_empty()
        and recipients.all_distinct(other => other)
        and every other in recipients { other < recipient and packets[other] == contents }
    }

    invariant every other in 0..recipient {
      packets[other].is_empty()
        or (groups.get(packets[other]) is some(recipients) and recipients.has(other))
    }

    if not packet.is_empty() { groups.get_or_insert(packet, []).push(recipient) }
  }

  groups.map((packet, recipients) => Transmittal { recipients, packet })
}
