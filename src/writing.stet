// Writes new transmittals in the history's own format, so that they can be added to it.
import time
import unicode
import ./history { History }
import ./names { Names }
import ./numbering { Numbered }
import ./packets { Transmittal }
import ./report

pub fn transmittals(history: History, planned: [Transmittal], date: time.Date) -> Text {
  numbers = next_numbers(history.transmittals, planned.size)
  var text = ""
  for at, transmittal in planned {
    // The first line break also ends the history's last line, if that was left open.
    text.add("\ntransmittal {numbers[at]} {date} Replacements and withdrawals\n")
    for recipient in transmittal.recipients {
      text.add("to {history.recipients.spellings[recipient]}\n")
    }

    for sheet in transmittal.packet.sheets {
      label = history.scheme.label(history.register.latest[sheet])
      text.add("sheet {history.sheet_name(sheet)} {label}\n")
    }

    for sheet in transmittal.packet.notices {
      fate = report.fate(history, history.register.replacements(sheet))
      text.add("notice {history.sheet_name(sheet)} {fate}\n")
    }
  }

  text
}

// Carries on in the style of the last number that was logged, from the highest in that style. A gap
// is never filled, since it may be a transmittal that was sent and hasn't been logged yet.
fn next_numbers(used: Names, count: Size) -> List<Text> {
  numbered = used.spellings.filter_map(label => Numbered.read(label))
  style = numbered.last() else Numbered { prefix: "T-", number: 0, width: 1 }
  prefix = unicode.name_key(style.prefix)
  var number = style.number, labels = List<Text>()
  for other in numbered {
    if unicode.name_key(other.prefix) == prefix { number = max(number, other.number) }
  }

  while labels.size < count {
    number += 1
    label = style.label_for(number)

    // A number that has outgrown its width can be spelled like one with another prefix.
    if used.find(label) is none { labels.push(label) }
  }

  labels
}
