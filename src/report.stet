// The table of who holds what, for people to read.
import unicode
import ./history { History }
import ./holdings { Holding }
import ./register { SheetId }
import ./standing { Standing, standing_of }

pub data Finding { recipient: Size, sheet: SheetId, holding: Holding, standing: Standing }

// Lists the holdings whose standing is wanted, in the order that their names first appear.
pub fn findings(history: History, is_wanted: fn(Standing) -> Bool) -> List<Finding> {
  var found = List<Finding>()
  for recipient, holdings in history.holdings {
    for sheet in holdings.sheets.keys().sorted() {
      holding = holdings.sheets[sheet]
      standing = standing_of(history.register, holdings, sheet)
      if is_wanted(standing) { found.push(Finding { recipient, sheet, holding, standing }) }
    }
  }

  found
}

pub fn table_of(history: History, found: [Finding]) -> Text {
  var rows: List<List<Text>> = [["RECIPIENT", "SHEET", "HOLDS", "STATUS"]]
  for finding in found {
    held = if finding.holding.drawing is some(revision) {
      history.scheme.label(revision)
    } else {
      "-"
    }

    recipient = history.recipients.spellings[finding.recipient]
    rows.push([recipient, history.sheet_name(finding.sheet), held, status(history, finding)])
  }

  unicode.format_table(rows, [])
}

// Says what became of a retired sheet.
pub fn fate(history: History, replacements: Set<SheetId>) -> Text {
  if replacements.is_empty() { return "withdrawn" }
  "replaced by {replacements.keys().sorted().map(sheet => history.sheet_name(sheet)).join(", ")}"
}

fn status(history: History, finding: Finding) -> Text {
  match finding.standing {
    :current => "current"
    :outdated(latest) => {
      fault = if finding.holding.drawing is none { "never sent" } else { "outdated" }
      "{fault}, latest is {history.scheme.label(latest)}"
    }
    :retired(replacements) => fate(history, replacements)
    :waiting(awaited) => {
      "waiting for {awaited.sorted().map(sheet => why_awaited(history, sheet)).join(", ")}"
    }
  }
}

fn why_awaited(history: History, sheet: SheetId) -> Text {
  reason = if history.register.latest.has(sheet) { "still a draft" } else { "no revision yet" }
  "{history.sheet_name(sheet)} ({reason})"
}
