// Works out what to send to whom.
import ./holdings { Holdings }
import ./register { Register, SheetId }
import ./standing { standing_of }

// What one recipient is handed: sheets at their latest revisions, and notices for retired sheets.
// Both lists are sorted, so that packets with the same contents are equal.
pub data Packet { sheets: List<SheetId>, notices: List<SheetId> }

// The recipients are positions in the list that `plan` was given.
pub data Transmittal { recipients: List<Size>, packet: Packet }

pub fn Packet.is_empty(self) -> Bool { @sheets.is_empty() and @notices.is_empty() }

pub fn packet_for(register: Register, holdings: Holdings) -> Packet {
  var sheets = Set<SheetId>(), notices = Set<SheetId>()
  for sheet, holding in holdings.sheets {
    match standing_of(register, sheet, holding) {
      :current | :waiting(_) => {}
      :outdated(_) => sheets.add(sheet)
      :retired(replacements) => {
        notices.add(sheet)
        sheets.add_all(replacements.filter(next => holdings.lacks(next, register.latest[next])))
      }
    }
  }

  Packet { sheets: sheets.keys().sorted(), notices: notices.keys().sorted() }
}

// Returns one transmittal for each different packet that someone needs.
pub fn plan(register: Register, everyone: [Holdings]) -> List<Transmittal> {
  group(everyone.map(holdings => packet_for(register, holdings)))
}

fn group(packets: [Packet]) -> List<Transmittal> {
  var groups = Map<Packet, List<Size>>()
  for recipient, packet in packets {
    if not packet.is_empty() { groups.get_or_insert(packet, []).push(recipient) }
  }

  groups.map((packet, recipients) => Transmittal { recipients, packet })
}
