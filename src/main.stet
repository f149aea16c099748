// The command line. Only this module reads files or prints.
import cli
import io
import system
import time
import zone
import ./choice { Chosen }
import ./distribution { listed_for }
import ./file_order { FileOrder }
import ./history { History }
import ./lines { Mistake }
import ./packets
import ./register { SheetId }
import ./report { Finding }
import ./revisions { Revision }
import ./scheme { Scheme }
import ./standing { all_current, has_every_replacement, is_current, is_missing, must_wait }
import ./writing

// Finds who holds an outdated drawing, and writes the transmittals that bring them up to date.
type Command =
  | check(scheme: cli.File, history: HistoryFiles, Check)    // list the outdated drawings
  | update(scheme: cli.File, history: HistoryFiles, Update)  // print the new transmittals

type HistoryFiles = List<cli.File> where it.size > 0

data Check {
  all: Bool,  // list the current drawings too
}

data Update {
  date: time.Date?,  // date them YYYY-MM-DD instead of today
  only: List<Text>,  // send just the sheets that match, such as 'A-*'
}

Command is cli.Cli
Check is cli.Cli
Update is cli.Cli { only as "--only PATTERN" }

table Outcome | exit_code: u8 {
  up_to_date  | 0
  outstanding | 1
  bad_input   | 2
  lost_output | 3
}

data Failure { outcome: Outcome, message: Text }

fn bad_input(take message: Text) -> Failure { Failure { outcome: :bad_input, message } }

// Says where a mistake was, given the line that was being read, or none at the file's end.
fn mistake_in(file: cli.File, line_number: Int?, mistake: Mistake) -> Failure {
  at_fault = mistake.earlier_line else line_number
  place = if at_fault is some(number) { "{file.text()}:{number}" } else { "{file.text()}" }
  bad_input("{place}: {mistake.message}")
}

// Passes on the words and the number of each line.
fn read_words(file: cli.File, handle: fn([Str], Int) fails Mistake) {
  var line_number = 0
  io.reader(file.path()).each_line(line => {
    line_number += 1
    handle(lines.words_of(line), line_number)
  }) catch e {
    match e {
      Mistake(mistake) => fail mistake_in(file, line_number, mistake)
      io.Error(reason) => fail bad_input("{reason.unquoted()}")
    }
  }
}

fn read_history(scheme_file: cli.File, history_files: [cli.File]) -> History {
  var scheme = Scheme.new()
  read_words(scheme_file, (words, _) => scheme.declare(words))
  if scheme.is_empty() {
    fail bad_input("{scheme_file.text()}: the scheme has no revisions")
  }

  var history = History.new(scheme), order = FileOrder.new()
  for file in history_files {
    logged_before = history.dates.size
    read_words(file, (words, line_number) => history.replay(words, line_number))
    history.end_transmittal() catch e { fail mistake_in(file, none, e) }
    order.add(file.text(), history.dates[logged_before..]) catch e {
      fail mistake_in(file, none, e)
    }
  }

  if history.is_empty() { fail bad_input("the history is empty") }
  history
}

fn print(text: Str) {
  io.with_stdout(add => add(text)) catch e {
    fail Failure { outcome: :lost_output, message: "the output is incomplete: {e.text()}" }
  }
}

fn check(history: History, options: Check) -> Outcome {
  spec is_settled = every recipient, holdings in history.holdings {
    all_current(history.register, holdings) and every sheet: SheetId {
      not is_missing(history.register, holdings, listed_for(history.lists, recipient), sheet)
    }
  }

  claim if succeeds {
    result == if is_settled { :up_to_date } else { :outstanding }
  }

  // It never passes while anyone lacks a replacement for a drawing that they were once sent, unless
  // that's been recalled.
  claim if succeeds and result == :up_to_date {
    every holdings in history.holdings { has_every_replacement(history.register, holdings) }
  } by {
    prove every holdings in history.holdings {
      has_every_replacement(history.register, holdings)
    } by {
      standing.nothing_is_missing(history.register, holdings)
    }
  }

  // Nor while anyone holds an earlier revision than was sent to someone else.
  claim if succeeds and result == :up_to_date {
    every holdings in history.holdings, others in history.holdings {
      every sheet: SheetId, sent: Revision {
        if others.ever_sent.has((sheet, sent)) and holdings.of(sheet).drawing is some(held) {
          not sent.is_later_than(held)
        }
      }
    }
  }

  // Its table has just the holdings that aren't current, or all of them if it's asked, and the
  // sheets that are missing by someone's list.
  claim if succeeds and not is_settled { report.table_of returned _ }
  claim before report.table_of(_, rows) {
    every recipient, holdings in history.holdings {
      every sheet: SheetId {
        report.has_row(rows, recipient, sheet)
          == if holdings.sheets.has(sheet) {
            options.all or not is_current(history.register, holdings, sheet)
          } else {
            is_missing(history.register, holdings, listed_for(history.lists, recipient), sheet)
          }
      }
    }
  }

  found = report.findings(history, if options.all { :everything } else { :outstanding }, :all)
  print(
    if found.is_empty() { "Everyone is up to date.\n" } else { report.table_of(history, found) }
  )
  if found.all(finding => finding.is_current()) { :up_to_date } else { :outstanding }
}

fn today() -> time.Date {
  local = zone.local(system.time_zone()) catch e { fail bad_input("give --date, since {e}") }
  local.to_local(Clock.now()).date
}

const resent_heading = "These were recalled, and are being sent again:"

fn warn(heading: Str, history: History, found: [Finding]) {
  io.print_error("{heading}\n{report.table_of(history, found).trim_end()}")
}

// Only the transmittals go to standard output, so that it can be added to the history.
fn update(history: History, chosen: Chosen, date: time.Date?) -> Outcome {
  spec someone_waits = any holdings in history.holdings {
    any sheet, _ in holdings.sheets {
      chosen.has(sheet) and must_wait(history.register, holdings, sheet)
    }
  }

  claim if succeeds {
    result == if someone_waits { :outstanding } else { :up_to_date }
  }

  // A recalled revision never takes the place of an earlier one without a row in the last warning.
  claim if succeeds {
    every recipient in 0..history.holdings.size {
      every sheet: SheetId {
        if report.is_resent(history, chosen, recipient, sheet) {
          last warn(heading, _, found) returned _
            and heading == resent_heading
            and report.has_row(found, recipient, sheet)
        }
      }
    }
  }

  // That warning has no other rows.
  claim before warn(heading, _, found) {
    heading != resent_heading or every finding in found {
      report.is_resent(history, chosen, finding.recipient, finding.sheet)
    }
  }

  planned = packets.plan(history.register, history.holdings, history.lists, chosen)
  print(writing.transmittals(history, planned, date else today()))

  kept_back = report.findings(history, :kept_back, chosen)
  if not kept_back.is_empty() {
    warn("These notices are kept back, since a successor wasn't chosen:", history, kept_back)
  }

  waiting = report.findings(history, :waiting, chosen)
  if not waiting.is_empty() { warn("These can't be replaced yet:", history, waiting) }

  resent = report.findings(history, :resent, chosen)
  if not resent.is_empty() { warn(resent_heading, history, resent) }

  if waiting.is_empty() { :up_to_date } else { :outstanding }
}

fn run(command: Command) -> Outcome {
  match command {
    :check(scheme, history, options) => check(read_history(scheme, history), options)
    :update(scheme, files, options) => {
      history = read_history(scheme, files)
      chosen = choice.by_patterns(options.only, history.sheets) catch e {
        fail bad_input("--only: {e.message}")
      }

      update(history, chosen, options.date)
    }
  }
}

fn main() -> u8 {
  command = cli.read<Command>("drawings") catch e { return cli.report(e) }
  outcome = run(command) catch e {
    return io.report(e.outcome.exit_code, "drawings: {system.unquoted_line(e.message)}")
  }

  outcome.exit_code
}
