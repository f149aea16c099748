// The table of who holds what, for people to read.
import unicode
import ./choice { Chosen }
import ./distribution { listed_for }
import ./history { History }
import ./holdings { Holdings }
import ./packets { gets_notice, lacks_unchosen, needs, needs_notice }
import ./register { Register, SheetId }
import ./revisions { Revision }
import ./standing { Standing, is_current, is_missing, missing_sheets, must_wait, standing_of }

pub data Finding { recipient: Size, sheet: SheetId, state: State }

pub type State =
  | theirs(drawing: Revision?, standing: Standing)  // With no drawing, they're only owed the sheet.
  | missing(latest: Revision)                       // It's due by their list.

pub fn Finding.is_current(self) -> Bool { @state is :theirs(_, :current) }

pub type Selection = all | outstanding | waiting

table is_wanted(selection: Selection, state: State) -> Bool {
  :all         | _                          => true
  :outstanding | :theirs(_, :current)       => false
  :outstanding | _                          => true
  :waiting     | :theirs(_, :waiting(_, _)) => true
  :waiting     | _                          => false
}

pub spec fn Selection.has(self, history: History, recipient: Size, sheet: SheetId) -> Bool {
  holdings = history.holdings.get(recipient) else return false
  if not holdings.sheets.has(sheet) {
    return self != :waiting
      and is_missing(history.register, holdings, listed_for(history.lists, recipient), sheet)
  }

  match self {
    :all => true
    :outstanding => not is_current(history.register, holdings, sheet)
    :waiting => must_wait(history.register, holdings, sheet)
  }
}

pub spec fn has_row(found: [Finding], recipient: Int, sheet: SheetId) -> Bool {
  any finding in found { finding.recipient == recipient and finding.sheet == sheet }
}

pub spec fn Finding.is_right(self, history: History, selection: Selection) -> Bool {
  holdings = history.holdings.get(@recipient) else return false
  selection.has(history, @recipient, @sheet) and match @state {
    :theirs(drawing, standing) => holdings.sheets.has(@sheet)
      and drawing == holdings.of(@sheet).drawing
      and (standing is :current) == is_current(history.register, holdings, @sheet)
      and (standing is :waiting(_, _)) == must_wait(history.register, holdings, @sheet)
    :missing(latest) =>
      not holdings.sheets.has(@sheet) and history.register.latest.get(@sheet) == latest
  }
}

// Lists the holdings and the missing sheets that are selected, in the order that their names first
// appear.
pub fn findings(history: History, selection: Selection) -> List<Finding> {
  claim every finding in result { finding.is_right(history, selection) }
  claim every recipient in 0..history.holdings.size {
    every sheet: SheetId {
      if selection.has(history, recipient, sheet) { has_row(result, recipient, sheet) }
    }
  }

  var found = List<Finding>()
  for recipient, holdings in history.holdings {
    spec before = found
    missing = missing_sheets(history.register, holdings, listed_for(history.lists, recipient))
    sheets = (holdings.sheets.keys() + missing.keys()).sorted()
    for at, sheet in sheets {
      invariant every finding in found { finding.is_right(history, selection) }
      invariant before.is_prefix_of(found)
      invariant every done in sheets[..at] {
        if selection.has(history, recipient, done) { has_row(found, recipient, done) }
      }

      state = state_of(history.register, holdings, sheet)
      if is_wanted(selection, state) { found.push(Finding { recipient, sheet, state }) }
    }
  }

  found
}

fn state_of(register: Register, holdings: Holdings, sheet: SheetId) -> State {
  holding = holdings.sheets.get(sheet) else return :missing(register.latest[sheet])
  :theirs(holding.drawing, standing_of(register, holdings, sheet))
}

pub spec fn is_kept_back(
  history: History,
  chosen: Chosen,
  recipient: Size,
  sheet: SheetId,
) -> Bool {
  history.holdings.get(recipient) is some(holdings)
    and chosen.has(sheet)
    and needs_notice(history.register, holdings, sheet)
    and not gets_notice(history.register, holdings, chosen, sheet)
}

// Lists the chosen sheets whose notices are ready, but are kept back for a successor that isn't
// chosen.
pub fn kept_back(history: History, chosen: Chosen) -> List<Finding> {
  claim every finding in result {
    is_kept_back(history, chosen, finding.recipient, finding.sheet)
  }

  claim every recipient in 0..history.holdings.size {
    every sheet: SheetId {
      if is_kept_back(history, chosen, recipient, sheet) { has_row(result, recipient, sheet) }
    }
  }

  if chosen is :all { return [] }
  var found = List<Finding>()
  for recipient, holdings in history.holdings {
    spec before = found
    sheets = holdings.sheets.keys().sorted()
    for at, sheet in sheets {
      invariant every finding in found {
        is_kept_back(history, chosen, finding.recipient, finding.sheet)
      }

      invariant before.is_prefix_of(found)
      invariant every done in sheets[..at] {
        if is_kept_back(history, chosen, recipient, done) { has_row(found, recipient, done) }
      }

      if not chosen.has(sheet) { continue }
      standing = standing_of(history.register, holdings, sheet)
      if standing is :retired(_) and lacks_unchosen(history.register, holdings, chosen, sheet) {
        found.push(Finding {
          recipient,
          sheet,
          state: :theirs(holdings.sheets[sheet].drawing, standing),
        })
      }
    }
  }

  found
}

// Whether their packet has a revision of the sheet that a recall took from them, in place of an
// earlier one that they hold.
pub spec fn is_resent(history: History, chosen: Chosen, recipient: Size, sheet: SheetId) -> Bool {
  history.holdings.get(recipient) is some(holdings)
    and chosen.has(sheet)
    and needs(history.register, holdings, listed_for(history.lists, recipient), sheet)
    and history.register.latest.get(sheet) is some(sent)
    and holdings.was_recalled(sheet, sent)
    and holdings.of(sheet).drawing is some(held)
    and sent.is_later_than(held)
}

// Lists the holdings that this run replaces with a revision that was recalled from their holder.
pub fn resent(history: History, chosen: Chosen) -> List<Finding> {
  claim every finding in result { is_resent(history, chosen, finding.recipient, finding.sheet) }
  claim every recipient in 0..history.holdings.size {
    every sheet: SheetId {
      if is_resent(history, chosen, recipient, sheet) { has_row(result, recipient, sheet) }
    }
  }

  var found = List<Finding>()
  for recipient, holdings in history.holdings {
    sheets = holdings.latest_recalled.keys().sorted()
    for at, sheet in sheets {
      invariant every finding in found {
        is_resent(history, chosen, finding.recipient, finding.sheet)
      }

      invariant every done in sheets[..at] {
        if is_resent(history, chosen, recipient, done) { has_row(found, recipient, done) }
      }

      holding = holdings.sheets.get(sheet) else continue
      if holding.drawing is none or not chosen.has(sheet) { continue }
      standing = standing_of(history.register, holdings, sheet)
      if standing is :outdated(sent) | :waiting(_, some(sent))
          and sent == holdings.latest_recalled[sheet] {
        found.push(Finding { recipient, sheet, state: :theirs(holding.drawing, standing) })
      }
    }
  }

  found
}

pub fn table_of(history: History, found: [Finding]) -> Text {
  var rows: List<List<Text>> = [["RECIPIENT", "SHEET", "HOLDS", "STATUS"]]
  for finding in found {
    held = if finding.state is :theirs(some(revision), _) {
      history.scheme.label(revision)
    } else {
      "-"
    }

    recipient = history.recipients.spellings[finding.recipient]
    rows.push([recipient, history.sheet_name(finding.sheet), held, status(history, finding.state)])
  }

  unicode.format_table(rows, [])
}

// Says what became of a retired sheet.
pub fn fate(history: History, replacements: Set<SheetId>) -> Text {
  if replacements.is_empty() { return "withdrawn" }
  "replaced by {replacements.keys().sorted().map(sheet => history.sheet_name(sheet)).join(", ")}"
}

fn status(history: History, state: State) -> Text {
  match state {
    :missing(latest) => "listed, latest is {history.scheme.label(latest)}"
    :theirs(_, :current) => "current"
    :theirs(none, :outdated(latest)) => "never sent, latest is {history.scheme.label(latest)}"
    :theirs(some(_), :outdated(latest)) => "outdated, latest is {history.scheme.label(latest)}"
    :theirs(_, :retired(replacements)) => fate(history, replacements)
    :theirs(_, :waiting(awaited, meanwhile)) => {
      reasons = awaited.sorted().map(sheet => why_awaited(history, sheet)).join(", ")
      last = meanwhile else return "waiting for {reasons}"
      "outdated, latest is {history.scheme.label(last)}; waiting for {reasons}"
    }
  }
}

fn why_awaited(history: History, sheet: SheetId) -> Text {
  reason = if history.register.latest.has(sheet) { "still a draft" } else { "no revision yet" }
  "{history.sheet_name(sheet)} ({reason})"
}
