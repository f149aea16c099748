// Compares the program's output and exit codes with the slow model's.
import random
import server/scenarios { run_command, write_file }
import ../fixtures { history_of, update_after, update_date }
import ../main { refusal, with_tool }
import ../report
import ./model { Model, first_construction, scheme_text, table_of }
import ./random_histories { Firm }

fn write_files(model: Model) {
  write_file("scheme", scheme_text)
  write_file("history", model.text)
}

// Runs `update` in a scenario, and expects just the model's answer. Returns the new transmittals.
fn expect_update(model: Model) -> Text {
  write_files(model)
  options = model.only.map(pattern => " --only '{pattern}'").join("")
  expected = model.update(update_date)
  expect run_command("update scheme history --date {update_date}{options}") == expected
  expected.stdout
}

// The same, for both commands.
fn expect_commands(model: Model) -> Text {
  write_files(model)
  if model.text.is_empty() {
    for command in ["check", "check --all", "update"] {
      expect run_command("{command} scheme history") == refusal("the history is empty")
    }

    return ""
  }

  expect run_command("check scheme history") == model.check(shows_all: false)
  expect run_command("check --all scheme history") == model.check(shows_all: true)
  expect_update(model)
}

// Sends the sheets that some patterns choose, and then the rest. Expects the model's output each
// time, and the same holdings in the end as after one plain `update`.
fn expect_staged_updates(model: Model, edit rng: random.Rng) {
  known = model.named("S").filter(sheet => model.is_known(sheet))
  if known.is_empty() { return }
  var at_once = copy model, staged = copy model
  at_once.log(expect_update(at_once))
  for _ in 0..=rng.below(2) {
    staged.only = List.filled_by(1 + rng.below(3), _ => {
      "S{known[rng.below(known.size)]}{if rng.below(3) == 0 { "*" } else { "" }}"
    })

    staged.log(expect_update(staged))
    expect expect_update(staged) == ""
  }

  staged.only = []
  staged.log(expect_update(staged))
  ends = [staged.text, at_once.text].map(text => {
    history_of(text, scheme_text).holdings.map(theirs => (theirs.sheets, theirs.once_favored))
  })

  expect ends[0] == ends[1]
}

// Compares the program with the model now, and after each order of these lines that's allowed.
fn expect_every_order(model: Model, pending: [Text]) {
  history = history_of(model.text, scheme_text)
  expect report.table_of(history, report.findings(history, :everything, :all))
    == table_of(model.rows())
  expect update_after(model.text, scheme_text) == model.transmittals(update_date)
  for line in pending {
    if line == "notice S2" and not model.is_retired(2) { continue }
    var next = copy model
    match line {
      "split S2 into S3" => next.retire(2, [3])
      "distribute S2" => if not model.is_retired(2) { next.distribute(["S2"], false, 0) }
      else => next.send([0], [line])
    }

    expect_every_order(next, pending.filter(other => other != line))
  }
}

test "both commands print what the model does, and exit as it does" (seed: u64) with scenarios {
  has_lists = each(false, true)
  with_tool(() => {
    var rng = random.new(seed), firm = Firm.new(edit rng, has_lists)
    for _ in 0..6 {
      for _ in 0..rng.below(12) { firm.act(edit rng) }
      output = expect_commands(firm.model)
      if rng.below(3) == 0 { firm.model.log(output) }
    }
  })
}

test "--only sends what the model does, and the rest then leaves all as one update would" (
  seed: u64,
) with scenarios {
  has_lists = each(false, true)
  with_tool(() => {
    var rng = random.new(seed), firm = Firm.new(edit rng, has_lists)
    for _ in 0..3 {
      for _ in 0..rng.below(16) { firm.act(edit rng) }
      expect_staged_updates(firm.model, edit rng)
    }
  })
}

test "update names just the recalled revisions that the model sends in place of earlier ones" (
  seed: u64,
) with scenarios {
  with_tool(() => {
    var rng = random.new(seed), firm = Firm.new(edit rng, has_lists: true)
    for _ in 0..3 {
      for _ in 0..rng.below(16) {
        if rng.below(3) == 0 { firm.swap_drawing(edit rng) } else { firm.act(edit rng) }
      }

      expect_staged_updates(firm.model, edit rng)
    }
  })
}

test "the transmittals are the model's, and logging them leaves nothing to send" (seed: u64) {
  var rng = random.new(seed), firm = Firm.new(edit rng, has_lists: each(false, true))
  for _ in 0..6 {
    for _ in 0..rng.below(25) { firm.act(edit rng) }
    output = update_after(firm.model.text, scheme_text)
    expect output == firm.model.transmittals(update_date)
    expect update_after(firm.model.text + output, scheme_text) == ""

    // Sometimes they're sent, and sometimes the backlog grows.
    if rng.below(2) == 0 { firm.model.log(output) }
  }
}

// Random histories seldom pass what's owed through two notices.
test "the model agrees on every order of notices and drafts, where two sheets join and split" {
  var model = Model.new()
  model.send([0], ["sheet S0 9", "sheet S1 B"])
  model.retire(0, [2])
  model.retire(1, [2])
  model.release(2, each(0..=first_construction))
  model.release(3, each(0..=first_construction))
  expect_every_order(model, [
    "notice S0", "notice S1", "sheet S2 B", "split S2 into S3", "notice S2", "sheet S3 B",
  ])
}

test "the model agrees on every order of a list, a recall, notices and a split" {
  var model = Model.new()
  model.send([0], ["sheet S0 9"])
  model.retire(0, [2])
  model.release(2, 1)
  model.release(3, each(1, first_construction))
  expect_every_order(model, [
    "notice S0",
    "sheet S2 B",
    "split S2 into S3",
    "notice S2",
    "distribute S2",
    each("recall S0", "recall S2", "recall S3*"),
  ])
}

test "after recall *, nothing concerns them until a line sends or lists something" (seed: u64) {
  var rng = random.new(seed), firm = Firm.new(edit rng, has_lists: true)
  for _ in 0..rng.below(20) { firm.act(edit rng) }
  if not firm.model.named("P").has(0) { firm.model.distribute(["*"], false, 0) }
  firm.model.send([0], ["recall *"])
  for _ in 0..20 {
    history = history_of(firm.model.text, scheme_text)
    expect not report.table_of(history, report.findings(history, :everything, :all)).contains("P0")
    expect not update_after(firm.model.text, scheme_text).contains("P0")

    var next = copy firm
    next.act(edit rng)
    added = next.model.text[firm.model.text.size..]
    is_given = added.contains("to P0") and (added.contains("sheet") or added.contains("distribute"))
    if not is_given { firm = next }
  }
}
