// The table of who holds what, for people to read.
import unicode
import ./choice { Chosen }
import ./distribution { listed_for }
import ./history { History }
import ./holdings { Holdings }
import ./packets { gets_notice, lacks_unchosen, needs, needs_notice }
import ./register { Register, SheetId }
import ./revisions { Revision }
import ./standing { Standing, is_current, is_missing, missing_sheets, must_wait, standing_of }

pub data Finding { recipient: Size, sheet: SheetId, state: State }

pub type State =
  | theirs(drawing: Revision?, standing: Standing)  // With no drawing, they're only owed the sheet.
  | missing(latest: Revision)                       // It's due by their list.

pub fn Finding.is_current(self) -> Bool { @state is :theirs(_, :current) }

// `check` shows one of the first two tables, and `update` warns with the others.
pub type Selection = everything | outstanding | waiting | kept_back | resent

// Whether this table has a row for them and the sheet.
pub spec fn Selection.has(
  self,
  history: History,
  chosen: Chosen,
  recipient: Size,
  sheet: SheetId,
) -> Bool {
  holdings = history.holdings.get(recipient) else return false
  is_theirs = holdings.sheets.has(sheet)
  is_added = is_missing(history.register, holdings, listed_for(history.lists, recipient), sheet)
  chosen.has(sheet) and match self {
    :everything => is_theirs or is_added
    :outstanding => (is_theirs and not is_current(history.register, holdings, sheet)) or is_added
    :waiting => is_theirs and must_wait(history.register, holdings, sheet)
    :kept_back => is_kept_back(history, chosen, recipient, sheet)
    :resent => is_resent(history, chosen, recipient, sheet)
  }
}

// Whether the sheet is chosen and its notice is ready, but it doesn't go out in this run.
spec fn is_kept_back(history: History, chosen: Chosen, recipient: Size, sheet: SheetId) -> Bool {
  history.holdings.get(recipient) is some(holdings)
    and chosen.has(sheet)
    and needs_notice(history.register, holdings, sheet)
    and not gets_notice(history.register, holdings, chosen, sheet)
}

// Whether their packet has a revision of the sheet that a recall took from them, in place of an
// earlier one that they hold.
pub spec fn is_resent(history: History, chosen: Chosen, recipient: Size, sheet: SheetId) -> Bool {
  history.holdings.get(recipient) is some(holdings)
    and chosen.has(sheet)
    and needs(history.register, holdings, listed_for(history.lists, recipient), sheet)
    and history.register.latest.get(sheet) is some(sent)
    and holdings.was_recalled(sheet, sent)
    and holdings.of(sheet).drawing is some(held)
    and sent.is_later_than(held)
}

pub spec fn has_row(found: [Finding], recipient: Int, sheet: SheetId) -> Bool {
  any finding in found { finding.recipient == recipient and finding.sheet == sheet }
}

pub spec fn Finding.is_right(self, history: History, selection: Selection, chosen: Chosen) -> Bool {
  holdings = history.holdings.get(@recipient) else return false
  selection.has(history, chosen, @recipient, @sheet) and match @state {
    :theirs(drawing, standing) => holdings.sheets.has(@sheet)
      and drawing == holdings.of(@sheet).drawing
      and (standing is :current) == is_current(history.register, holdings, @sheet)
      and (standing is :waiting(_, _)) == must_wait(history.register, holdings, @sheet)
    :missing(latest) =>
      not holdings.sheets.has(@sheet) and history.register.latest.get(@sheet) == latest
  }
}

// The table's rows for the chosen sheets, in the order that their names first appear.
pub fn findings(history: History, selection: Selection, chosen: Chosen) -> List<Finding> {
  claim every finding in result { finding.is_right(history, selection, chosen) }
  claim every recipient in 0..history.holdings.size {
    every sheet: SheetId {
      if selection.has(history, chosen, recipient, sheet) { has_row(result, recipient, sheet) }
    }
  }

  var found = List<Finding>()
  for recipient, holdings in history.holdings {
    invariant every other in 0..recipient {
      every sheet: SheetId {
        if selection.has(history, chosen, other, sheet) { has_row(found, other, sheet) }
      }
    }

    spec before = found
    sheets = candidates(history, selection, chosen, recipient).sorted()
    for at, sheet in sheets {
      invariant every finding in found { finding.is_right(history, selection, chosen) }
      invariant before.is_prefix_of(found)
      invariant every done in sheets[..at] {
        if selection.has(history, chosen, recipient, done) { has_row(found, recipient, done) }
      }

      if not chosen.has(sheet) { continue }
      state = state_of(history.register, holdings, sheet)
      if is_wanted(selection, state, history.register, holdings, chosen, sheet) {
        found.push(Finding { recipient, sheet, state })
      }
    }
  }

  found
}

// The sheets that the table might have for this recipient. The fewer there are the better, since
// working out a standing can mean following many splits.
fn candidates(
  history: History,
  selection: Selection,
  chosen: Chosen,
  recipient: Size,
) -> List<SheetId> {
  claim every sheet: SheetId {
    if selection.has(history, chosen, recipient, sheet) { result.has(sheet) }
  }

  holdings = history.holdings[recipient]
  match selection {
    :everything | :outstanding => {
      missing = missing_sheets(history.register, holdings, listed_for(history.lists, recipient))
      holdings.sheets.keys() + missing.keys()
    }
    :waiting => holdings.sheets.keys()
    :kept_back => if chosen is :all { [] } else { holdings.sheets.keys() }
    :resent => holdings.latest_recalled.keys()
      .filter(sheet => { holdings.sheets.get(sheet)?.drawing is not none })
  }
}

fn state_of(register: Register, holdings: Holdings, sheet: SheetId) -> State {
  holding = holdings.sheets.get(sheet) else return :missing(register.latest[sheet])
  :theirs(holding.drawing, standing_of(register, holdings, sheet))
}

fn is_wanted(
  selection: Selection,
  state: State,
  register: Register,
  holdings: Holdings,
  chosen: Chosen,
  sheet: SheetId,
) -> Bool {
  match selection {
    :everything => true
    :outstanding => state is not :theirs(_, :current)
    :waiting => state is :theirs(_, :waiting(_, _))
    :kept_back =>
      state is :theirs(_, :retired(_)) and lacks_unchosen(register, holdings, chosen, sheet)
    :resent => state is :theirs(some(_), :outdated(sent) | :waiting(_, some(sent)))
      and sent == holdings.latest_recalled[sheet]
  }
}

pub fn table_of(history: History, found: [Finding]) -> Text {
  var rows: List<List<Text>> = [["RECIPIENT", "SHEET", "HOLDS", "STATUS"]]
  for finding in found {
    held = if finding.state is :theirs(some(revision), _) {
      history.scheme.label(revision)
    } else {
      "-"
    }

    recipient = history.recipients.spellings[finding.recipient]
    rows.push([recipient, history.sheet_name(finding.sheet), held, status(history, finding.state)])
  }

  unicode.format_table(rows, [])
}

// Says what became of a retired sheet.
pub fn fate(history: History, replacements: Set<SheetId>) -> Text {
  if replacements.is_empty() { return "withdrawn" }
  "replaced by {replacements.keys().sorted().map(sheet => history.sheet_name(sheet)).join(", ")}"
}

fn status(history: History, state: State) -> Text {
  match state {
    :missing(latest) => "listed, latest is {history.scheme.label(latest)}"
    :theirs(_, :current) => "current"
    :theirs(none, :outdated(latest)) => "never sent, latest is {history.scheme.label(latest)}"
    :theirs(some(_), :outdated(latest)) => "outdated, latest is {history.scheme.label(latest)}"
    :theirs(_, :retired(replacements)) => fate(history, replacements)
    :theirs(_, :waiting(awaited, meanwhile)) => {
      reasons = awaited.sorted().map(sheet => why_awaited(history, sheet)).join(", ")
      last = meanwhile else return "waiting for {reasons}"
      "outdated, latest is {history.scheme.label(last)}; waiting for {reasons}"
    }
  }
}

fn why_awaited(history: History, sheet: SheetId) -> Text {
  reason = if history.register.latest.has(sheet) { "still a draft" } else { "no revision yet" }
  "{history.sheet_name(sheet)} ({reason})"
}
