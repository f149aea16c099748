// Replays the drafting room's records a line at a time, to find what everyone holds.
import time
import ./distribution { DistributionList, Lists, listed_for }
import ./holdings { Holdings }
import ./lines { Mistake }
import ./names { Found, Names }
import ./open_transmittal { Content, OpenTransmittal }
import ./patterns { Matcher, Pattern }
import ./records { Keyword, Record }
import ./register { Refusal, Register, SheetId }
import ./revisions { Revision, Stage }
import ./scheme { Scheme }

pub type History {
  pub readonly scheme: Scheme,
  pub readonly register: Register = Register.new(),
  pub readonly sheets: Names = Names.new(),
  pub readonly transmittals: Names = Names.new(),
  pub readonly dates: List<time.Date> = [],  // One for each of `transmittals`.
  pub readonly recipients: Names = Names.new(),
  pub readonly holdings: List<Holdings> = [],  // One for each of `recipients`.
  pub readonly lists: Lists = Map(),
  matcher: Matcher = Matcher.new(),
  open: OpenTransmittal? = none,
}
  // Whatever is logged, nobody stops being due the successors of a drawing that they were sent, and
  // a construction drawing's are due for construction. Only a recall ends that.
  claim every holdings in @holdings { holdings.are_due_every_replacement(@register) }
  // Sending a revision to anyone makes every earlier one outdated for everyone.
  claim every holdings in @holdings { holdings.are_released(@register) }
  claim every _, revision in @register.latest { @scheme.place(revision) is not none }

pub fn History.new(take scheme: Scheme) -> History { History { scheme } }

// Every record names a sheet or a recipient, once its transmittal has ended.
pub fn History.is_empty(self) -> Bool {
  @sheets.spellings.is_empty() and @recipients.spellings.is_empty()
}

pub fn History.sheet_name(self, sheet: SheetId) -> Str { @sheets.spellings[Int(sheet)] }

// After a failure the line may be half applied, so the history mustn't be used.
pub fn History.replay(edit self, words: [Str], line_number: Int) {
  // Only a transmittal's contents change what anyone holds. A split or a withdrawal tells nobody.
  claim if succeeds
      and words.size > 0
      and Keyword.from_name(words[0]) is not some(:sheet | :notice | :recall) {
    (old @holdings).size <= @holdings.size
      and every recipient, before in old @holdings { identical(@holdings[recipient], before) }
  }

  // Only a recall changes the record of what was recalled.
  claim if succeeds and words.size > 0 and Keyword.from_name(words[0]) is not some(:recall) {
    (old @holdings).size <= @holdings.size and every recipient, before in old @holdings {
      @holdings[recipient].ever_recalled == before.ever_recalled
    }
  }

  // A split or a withdrawal retires the sheet that it names, in favor of just those that it lists.
  claim if succeeds and words.size > 0 {
    match Keyword.from_name(words[0]) {
      some(:split) => words.size > 3 and @is_retired_into(words[1], words[3..])
      some(:withdraw) => words.size == 2 and @is_retired_into(words[1], [])
      else => identical(@register.retired, old @register.retired)
    }
  }

  keyword = records.keyword_of(words.first() else return)
  if not keyword.continues_transmittal() { @end_transmittal() }
  record = records.read(keyword, words[1..], @scheme)
  @apply(record, line_number) catch Refusal(refusal) { fail Mistake { message: @explain(refusal) } }
}

// Call this at the end of each file too.
pub fn History.end_transmittal(edit self) {
  if @open.take() is some(ended) { ended.check_complete() }
}

fn History.apply(edit self, record: Record, line_number: Int) {
  match record {
    :transmittal(number, date) => @begin_transmittal(number, date)
    :to(recipient) => @add_recipient(recipient, line_number)
    :sheet(name, label) => @send_sheet(name, label)
    :notice(name) => @send_notice(name)
    :recall(words) => for word in words { @recall(@read_pattern(word)) }
    :release(name, label) => _ = @release(name, label)
    :retire(name, successors) => @retire(name, successors)
    :distribute(words, due_from, recipient) => @distribute(words, due_from, recipient)
  }
}

fn History.begin_transmittal(edit self, number: Str, date: time.Date) {
  if not @transmittals.find_or_add(number).is_new {
    fail Mistake { message: "transmittal {number} is logged twice" }
  }

  @dates.push(date)
  @open = OpenTransmittal.new(number)
}

fn History.add_recipient(edit self, name: Str, line_number: Int) {
  // The recipient that the line names joins the others, and nobody else does.
  claim if succeeds {
    @recipients.find(name) is some(named) and every recipient: Size {
      @is_addressed(recipient) == (recipient == named or (old self).is_addressed(recipient))
    }
  }

  recipient = @find_or_add_recipient(name)
  edit open = @open else fail outside_transmittal()
  open.address(recipient, name, line_number)
}

fn History.find_or_add_recipient(edit self, name: Str) -> Found {
  recipient = @recipients.find_or_add(name)
  @holdings.grow_to(@recipients.spellings.size, Holdings.new())
  recipient
}

// Whether this recipient is on the open transmittal.
spec fn History.is_addressed(self, recipient: Size) -> Bool {
  @open is some(open) and open.recipients.has(recipient)
}

fn History.send_sheet(edit self, name: Str, label: Str) {
  // The drawing that the line names goes to the transmittal's recipients, and to nobody else.
  claim if succeeds {
    @holdings.size == old @holdings.size
      and @sheets.find(name) is some(sheet)
      and @scheme.revision(label) is some(revision)
      and every recipient, before in old @holdings {
        if (old self).is_addressed(recipient) {
          @holdings[recipient].ever_sent == before.ever_sent + [(SheetId(sheet), revision)]
        } else {
          identical(@holdings[recipient], before)
        }
      }
  }

  (sheet, revision) = @release(name, label)
  recipients = @enclose(:sheet(sheet))
  for at, recipient in recipients {
    invariant every other, before in old @holdings {
      if recipients[..at].has(other) {
        @holdings[other].ever_sent == before.ever_sent + [(sheet, revision)]
      } else {
        identical(@holdings[other], before)
      }
    }

    prove not recipients[..at].has(recipient)
    @holdings[recipient].receive(sheet, revision)
  }
}

fn History.send_notice(edit self, name: Str) {
  // It takes the sheet that the line names from the transmittal's recipients. It takes no other
  // drawing, and none from anybody else.
  claim if succeeds {
    @holdings.size == old @holdings.size
      and @sheets.find(name) is some(number)
      and every recipient, before in old @holdings {
        if (old self).is_addressed(recipient) {
          @holdings[recipient].gave_up(SheetId(number), before)
        } else {
          identical(@holdings[recipient], before)
        }
      }
  }

  sheet = @known_sheet(name)
  if not @register.is_retired(sheet) {
    fail Mistake { message: "there's a notice for {name}, but it hasn't been split or withdrawn" }
  }

  replacements = @register.replacements(sheet)
  recipients = @enclose(:notice(sheet))
  for at, recipient in recipients {
    invariant every other, before in old @holdings {
      if recipients[..at].has(other) {
        @holdings[other].gave_up(sheet, before)
      } else {
        identical(@holdings[other], before)
      }
    }

    prove not recipients[..at].has(recipient)
    @holdings[recipient].receive_notice(sheet, replacements)
  }
}

fn History.recall(edit self, pattern: Pattern) {
  // It takes just the pattern's sheets, from just the transmittal's recipients, and notes which
  // drawings those were.
  claim if succeeds {
    @holdings.size == old @holdings.size and every recipient, before in old @holdings {
      if (old self).is_addressed(recipient) {
        @holdings[recipient].lost_just(pattern.sheets, before)
          and @holdings[recipient].noted_just(pattern.sheets, before)
      } else {
        identical(@holdings[recipient], before)
      }
    }
  }

  // It takes them off those recipients' lists too.
  claim if succeeds {
    every recipient: Size, sheet: SheetId {
      listed_for(@lists, recipient).get(sheet)
        == if (old self).is_addressed(recipient) and pattern.sheets.has(sheet) {
          none
        } else {
          listed_for(old @lists, recipient).get(sheet)
        }
    }
  }

  recipients = @enclose(:recall)
  for at, recipient in recipients {
    invariant every other, before in old @holdings {
      if recipients[..at].has(other) {
        @holdings[other].lost_just(pattern.sheets, before)
          and @holdings[other].noted_just(pattern.sheets, before)
      } else {
        identical(@holdings[other], before)
      }
    }

    invariant every other: Size, sheet: SheetId {
      listed_for(@lists, other).get(sheet)
        == if recipients[..at].has(other) and pattern.sheets.has(sheet) {
          none
        } else {
          listed_for(old @lists, other).get(sheet)
        }
    }

    prove not recipients[..at].has(recipient)
    @holdings[recipient].receive_recall(pattern.sheets)
    if edit @lists.get(recipient) is some(list) { list.set(pattern, none) }
  }
}

fn History.distribute(edit self, words: [Str], due_from: Stage, name: Str) {
  recipient = @find_or_add_recipient(name).number
  for word in words {
    pattern = @read_pattern(word)
    if pattern.beginning is none and pattern.sheets.any(sheet => @register.is_retired(sheet)) {
      fail Mistake { message: "{word} has already been split or withdrawn" }
    }

    @lists.get_or_insert(recipient, DistributionList.new()).set(pattern, due_from)
  }
}

fn History.read_pattern(edit self, word: Str) -> Pattern {
  @matcher.pattern(word, @sheets) else fail unknown_sheet(word)
}

// Adds to the open transmittal's contents, and returns who they go to.
fn History.enclose(edit self, content: Content) -> List<Size> {
  claim if succeeds {
    result.all_distinct(recipient => recipient)
      and every recipient: Size { result.has(recipient) == (old self).is_addressed(recipient) }
  }

  claim every recipient: Size {
    @is_addressed(recipient) == (old self).is_addressed(recipient)
  }

  edit open = @open else fail outside_transmittal()
  open.enclose(content, @sheets)
  open.recipients.keys()
}

fn History.release(edit self, name: Str, label: Str) -> (SheetId, Revision) {
  // The sheet's latest revision is then the one that the line names, or a later one.
  claim if succeeds {
    @sheets.find(name) is some(number)
      and @scheme.revision(label) is some(named)
      and result == (SheetId(number), named)
      and @register.latest.get(SheetId(number)) is some(latest)
      and not named.is_later_than(latest)
  }

  revision = @scheme.revision(label)
    else fail Mistake { message: "revision {label} isn't in the scheme" }
  sheet = @find_or_add_sheet(name)
  @register.release(sheet, revision)
  (sheet, revision)
}

spec fn History.is_retired_into(self, name: Str, successor_names: [Str]) -> Bool {
  @sheets.find(name) is some(sheet)
    and @register.retired.get(SheetId(sheet)) is some(successors)
    and successors.size == successor_names.size
    and every at, successor in successors { @sheets.find(successor_names[at]) == Int(successor) }
}

fn History.retire(edit self, name: Str, successor_names: [Str]) {
  claim if succeeds { @is_retired_into(name, successor_names) }

  sheet = @known_sheet(name)
  var successors = Set<SheetId>()
  for at, successor in successor_names {
    invariant @sheets.find(name) == Int(sheet) and successors.size == at
    invariant every done, id in successors.keys() { @sheets.find(successor_names[done]) == Int(id) }

    lines.check_no_remark_or_comma(successor)
    if not successors.add(@find_or_add_sheet(successor)) {
      fail Mistake { message: "{successor} is listed twice in one split" }
    }
  }

  into = successors.into_list()
  @register.retire(sheet, into)
  for _, edit list in @lists { list.follow_split(sheet, into) }
}

fn History.find_or_add_sheet(edit self, name: Str) -> SheetId {
  lines.check_sheet_name(name)
  found = @sheets.find_or_add(name)
  sheet = SheetId(found.number)
  if found.is_new {
    beginnings = @matcher.add_sheet(sheet, @sheets.key(found.number))
    for _, edit list in @lists { list.add_sheet(sheet, beginnings) }
  }

  sheet
}

fn History.known_sheet(self, name: Str) -> SheetId {
  SheetId(@sheets.find(name) else fail unknown_sheet(name))
}

fn History.explain(self, refusal: Refusal) -> Text {
  match refusal {
    :already_retired(sheet) => "{@sheet_name(sheet)} has already been split or withdrawn"
    :own_successor(sheet) => "{@sheet_name(sheet)} can't be its own successor: give it a new number"
  }
}

fn outside_transmittal() -> Mistake { Mistake { message: "this line isn't in a transmittal" } }

// A mistyped name has to be refused, or the sheet that was meant would stay in use.
fn unknown_sheet(name: Str) -> Mistake {
  Mistake { message: "no earlier line has the sheet {name}" }
}
