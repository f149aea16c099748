// Draws random histories that the program has to accept, and logs them in the model.
import random
import ./model { Model, labels, people, sheet_numbers }

pub type Firm {
  pub model: Model = Model.new(),
  sheets_used: Int,
  people_used: Int,
  has_lists: Bool,  // Whether it logs distribute and recall lines.
}

// With fewer sheets and people, a history more often comes back to the same holding.
pub fn Firm.new(edit rng: random.Rng, has_lists: Bool) -> Firm {
  sheets_used = 3 + rng.below(sheet_numbers.size - 2)
  Firm { sheets_used, people_used: 1 + rng.below(people), has_lists }
}

fn Firm.may_issue(self, sheet: Int, revision: Int) -> Bool {
  not @model.is_retired(sheet) or (@model.latest(sheet) is some(latest) and revision <= latest)
}

// Favors drafts, since one construction revision ends all waiting for a sheet.
fn any_revision(edit rng: random.Rng) -> Int { min(rng.below(labels.size), rng.below(labels.size)) }

fn Firm.any_sheet(self, edit rng: random.Rng) -> Int { sheet_numbers[rng.below(@sheets_used)] }

// One or two patterns that the records allow.
fn Firm.any_patterns(self, edit rng: random.Rng, may_be_retired: Bool) -> List<Text> {
  List.filled_by(1 + rng.below(2), _ => {
    sheet = @any_sheet(edit rng)
    may_be_named = @model.is_known(sheet) and (may_be_retired or not @model.is_retired(sheet))
    match rng.below(10) {
      0 => "*"
      1 => "S*"
      2..=7 if may_be_named => "S{sheet}"
      else => "S{sheet}*"
    }
  })
}

// Logs something that the drafting room might do, if the records allow it.
pub fn Firm.act(edit self, edit rng: random.Rng) {
  sheet = @any_sheet(edit rng)
  revision = any_revision(edit rng)
  match rng.below(if @has_lists { 10 } else { 8 }) {
    0..=4 => @transmit(edit rng)
    5 if @may_issue(sheet, revision) => @model.release(sheet, revision)
    6..=7 if @model.is_known(sheet) and not @model.is_retired(sheet) => {
      drawn = Set.of(List.filled_by(rng.below(4), _ => @any_sheet(edit rng))).keys()
      @model.retire(sheet, drawn.filter(next => next != sheet and not @model.is_retired(next)))
    }
    8..=9 => {
      patterns = @any_patterns(edit rng, may_be_retired: false)
      @model.distribute(patterns, rng.below(2) == 0, rng.below(@people_used))
    }
    else => {}
  }
}

// Logs a transmittal with up to three sheets and notices, and perhaps a recall, in any order.
fn Firm.transmit(edit self, edit rng: random.Rng) {
  var contents = List<Text>()
  for sheet in Set.of(List.filled_by(1 + rng.below(3), _ => @any_sheet(edit rng))) {
    revision = any_revision(edit rng)
    if @model.is_retired(sheet) and rng.below(3) > 0 {
      contents.push("notice S{sheet}")
    } else if @may_issue(sheet, revision) {
      contents.push("sheet S{sheet} {labels[revision]}")
    }
  }

  if @has_lists and rng.below(3) == 0 {
    patterns = @any_patterns(edit rng, may_be_retired: true)
    contents.insert(rng.below(contents.size + 1), "recall {patterns.join(" ")}")
  }

  if contents.is_empty() { return }
  recipients = Set.of([rng.below(@people_used), rng.below(@people_used)]).keys()
  if @may_send(recipients, contents) { @model.send(recipients, contents) }
}

// A transmittal that has a recall and no sheet can only go to people who've been named before.
fn Firm.may_send(self, recipients: [Int], contents: [Text]) -> Bool {
  not contents.any(line => line.starts_with("recall "))
    or contents.any(line => line.starts_with("sheet "))
    or recipients.all(person => @model.named("P").has(person))
}

// Recalls a sheet from someone who holds it, and sends them any revision of it instead. `act`
// seldom does both.
pub fn Firm.swap_drawing(edit self, edit rng: random.Rng) {
  if @model.items.is_empty() { return }
  item = @model.items[rng.below(@model.items.size)]
  revision = any_revision(edit rng)
  if not @may_issue(item.sheet, revision) { return }
  @model.send([item.person], ["recall S{item.sheet}", "sheet S{item.sheet} {labels[revision]}"])
}
