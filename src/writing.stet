// Writes new transmittals in the history's own format, so that they can be added to it.
import time
import ./history { History }
import ./names { Names }
import ./numbering { Numbered }
import ./packets { Transmittal }
import ./register { SheetId }
import ./report

pub fn transmittals(history: History, planned: [Transmittal], date: time.Date) -> Text {
  numbers = next_numbers(history.transmittals, planned.size)
  var text = ""
  for at, transmittal in planned {
    // The first line break also ends the history's last line, if that was left open.
    text.add("\ntransmittal {numbers[at]} {date} Replacements and withdrawals\n")
    text.add(body(history, transmittal))
  }

  text
}

// The label of the sheet's latest revision, as the scheme declares it.
spec fn latest_label(history: History, sheet: SheetId) -> [u8]? {
  claim (result is not none) == history.register.latest.has(sheet)

  latest = try history.register.latest.get(sheet)
  history.scheme.labels().get(try history.scheme.place(latest))
}

spec fn recipient_line(history: History, recipient: Size) -> [u8] {
  name = history.recipients.spellings.get(recipient) else return []
  "to ".bytes + name.bytes + "\n".bytes
}

spec fn sheet_line(history: History, sheet: SheetId) -> [u8] {
  name = history.sheets.spellings.get(Int(sheet)) else return []
  label = latest_label(history, sheet) else return []
  "sheet ".bytes + name.bytes + " ".bytes + label + "\n".bytes
}

// The lines that follow a transmittal's header.
fn body(history: History, transmittal: Transmittal) -> Text {
  // There's a line for each recipient, and one for each sheet, at its latest revision.
  spec addressed = transmittal.recipients.flat_map(recipient => recipient_line(history, recipient))
  claim result
    == addressed
      + transmittal.packet.sheets.flat_map(sheet => sheet_line(history, sheet))
      + notice_lines(history, transmittal.packet.notices).bytes

  var text = ""
  for at, recipient in transmittal.recipients {
    invariant text == transmittal.recipients[..at].flat_map(done => recipient_line(history, done))

    text.add("to {history.recipients.spellings[recipient]}\n")
  }

  for at, sheet in transmittal.packet.sheets {
    invariant text
      == addressed + transmittal.packet.sheets[..at].flat_map(done => sheet_line(history, done))

    label = history.scheme.label(history.register.latest[sheet])
    text.add("sheet {history.sheet_name(sheet)} {label}\n")
  }

  text + notice_lines(history, transmittal.packet.notices)
}

fn notice_lines(history: History, notices: [SheetId]) -> Text {
  var text = ""
  for sheet in notices {
    fate = report.fate(history, history.register.replacements(sheet))
    text.add("notice {history.sheet_name(sheet)} {fate}\n")
  }

  text
}

// Carries on in the style of the last number that was logged, from the highest in that style. A gap
// is never filled, since it may be a transmittal that was sent and hasn't been logged yet.
fn next_numbers(used: Names, count: Size) -> List<Text> {
  numbered = used.spellings.filter_map(label => Numbered.read(names.visible_part(label)))
  style = numbered.last() else Numbered { prefix: "T-", number: 0, width: 1 }
  prefix = names.key_of(style.prefix)
  var number = style.number, labels = List<Text>()
  for other in numbered {
    if names.key_of(other.prefix) == prefix { number = max(number, other.number) }
  }

  while labels.size < count {
    number += 1
    label = style.label_for(number)

    // A number that has outgrown its width can be spelled like one with another prefix.
    if used.find(label) is none { labels.push(label) }
  }

  labels
}
