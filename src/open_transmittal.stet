// What makes a logged transmittal valid: first its recipients, and then its contents, with at least
// one of each and no sheet twice.
import ./lines { Mistake }
import ./names { Found, Names }
import ./register { SheetId }

// The transmittal whose lines are being read.
pub type OpenTransmittal {
  number: Text,
  pub readonly recipients: Set<Size> = Set(),
  first_newcomer: Newcomer? = none,
  enclosed: Set<SheetId> = Set(),  // The sheets of its sheet and notice lines.
  has_sheet: Bool = false,
  has_recall: Bool = false,
}

// A recipient who first appears in this transmittal, on this line.
data Newcomer { name: Text, line_number: Int }

pub type Content = sheet(SheetId) | notice(SheetId) | recall

pub fn OpenTransmittal.new(number: Str) -> OpenTransmittal { OpenTransmittal { number } }

pub fn OpenTransmittal.address(edit self, recipient: Found, name: Str, line_number: Int) {
  // This is what a transmittal that has lost its header looks like.
  if not @enclosed.is_empty() {
    fail Mistake { message: "recipients have to come before a transmittal's sheets and notices" }
  }

  if @has_recall {
    fail Mistake { message: "recipients have to come before a transmittal's recalls" }
  }

  @recipients.add(recipient.number)
  if recipient.is_new and @first_newcomer is none {
    @first_newcomer = Newcomer { name, line_number }
  }
}

pub fn OpenTransmittal.enclose(edit self, content: Content, sheets: Names) {
  if @recipients.is_empty() {
    fail Mistake { message: "transmittal {@number} has no recipients" }
  }

  if content is :sheet(sheet) | :notice(sheet) and not @enclosed.add(sheet) {
    fail Mistake { message: "{sheets.spellings[Int(sheet)]} is listed twice in one transmittal" }
  }

  if content is :sheet(_) { @has_sheet = true }
  if content is :recall { @has_recall = true }
}

// Call this once its last line has been read.
pub fn OpenTransmittal.check_complete(self) {
  if @enclosed.is_empty() and not @has_recall {
    fail Mistake { message: "transmittal {@number} ends with no sheets or notices" }
  }

  // The name is likely to be mistyped, and whoever was meant would go on being sent drawings.
  if @has_recall and not @has_sheet and @first_newcomer is some(newcomer) {
    fail Mistake {
      message: "there's a recall for \"{newcomer.name}\", "
        + "but nothing before this transmittal has that recipient",
      earlier_line: newcomer.line_number,
    }
  }
}
