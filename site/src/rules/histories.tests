// Runs random histories on a Book and on a plain model of it, and compares what they say.
import json
import time
import ../parts/spread { spread_of }
import ../spreadsheet { findings_csv }
import ../wording { listed, shown_page_names, shown_reach_phrase }
import ./audit { Check, CheckId, Exception, Journey, Outcome, Page, PageId, Spot, Step, Subject }
import ./book { Book, Status, read_book }
import ./client_csv { read_rows }
import ./client_statuses { preview, take_statuses }
import ./finding { Claim, Fault, FindingId, Place }
import ./gaps { gaps }
import ./histories/model { Cell, Entry, Finding, Model, Row, is_page }
import ./merge_preview { NewFailures, newly_failing }
import ./nesting { Component, ComponentId }
import ./refusal { Refusal }
import ./retest_plan { plan_retest }

type PartNumber = Int where 0 <= it <= 5
type ComponentNumber = Int where 0 <= it <= 2
type PageNumber = Int where 3 <= it <= 5
type CheckNumber = Int where 0 <= it <= 2
type Checks = List<CheckNumber> where it.size <= 3
type Title = Int where 0 <= it <= 3
type Picks = List<u8> where it.size <= 3
type Day = Int where 1 <= it <= 3
type Stops = List<PageNumber> where it.size <= 3

// The rows of a client's file. A u8 picks any number that has been given out, or the next.
type Sheet = List<(u8, Cell)> where it.size <= 6

// A u8 picks one of the findings or exceptions that there are. `names` has a bit for each finding.
type Move =
  | toggle(holder: PartNumber, held: ComponentNumber)
  | remove_part(PartNumber)
  | remove_check(CheckNumber)
  | route(Stops)
  | record(PartNumber, CheckNumber, Outcome)
  | log(PartNumber, Checks, Title, only_on: PageNumber?)
  | reword(u8, Title)
  | change_checks(u8, Checks, retitle: Title?)
  | merge(Picks, PartNumber, only_on: PageNumber?)
  | merge_into_first(Picks)
  | withdraw(u8)
  | make_exception(PageNumber, ComponentNumber, CheckNumber, Outcome, names: u8)
  | except_finding(u8, PageNumber, check: u8, Outcome, names: u8)
  | remove_exception(u8)
  | set_clock(Day)
  | claim_fix(u8)
  | drop_claim(u8)
  | read_csv(Sheet)
  | retest(u8, PageNumber?, is_fixed: Bool, passing: Checks)

// The two maps have the id that the book gave to each part and check.
data Trial {
  model: Model = Model {},
  book: Book = Book(),
  ids_of_parts: Map<Int, Int> = Map(),
  ids_of_checks: Map<Int, CheckId> = Map(),
  serials_given: Int = 0,
}

fn january(day: Int) -> time.Date { time.Date.of(2027, 1, day) else panic("that's a date") }

// Each claim and retest has a serial as its note, so that it can be told apart in a history.
fn Trial.new_serial(edit self) -> Int {
  @serials_given += 1
  @serials_given
}

// Makes a change to the book, which has to be refused just as the model's was, or else go ahead.
fn expect_same(expected: Refusal?, change: fn() fails Refusal) {
  change() catch given {
    expect given == expected
    return
  }

  expect expected is none
}

fn Trial.page(self, part: Int) -> PageId { PageId(@ids_of_parts[part]) }
fn Trial.component(self, part: Int) -> ComponentId { ComponentId(@ids_of_parts[part]) }

fn Trial.subject(self, part: Int) -> Subject {
  if is_page(part) { :page(@page(part)) } else { :component(@component(part)) }
}

fn Trial.place(self, part: Int, only_on: Int?) -> Place {
  if only_on is some(page) { return :local(@page(page), @component(part)) }
  if is_page(part) { :page(@page(part)) } else { :shared(@component(part)) }
}

fn Trial.spot(self, page: Int, part: Int, check: Int) -> Spot {
  Spot { page: @page(page), component: @component(part), check: @ids_of_checks[check] }
}

fn Trial.check_ids(self, checks: Set<Int>) -> List<CheckId> {
  checks.map(check => @ids_of_checks[check])
}

// A move that names something that has been removed adds it afresh.
fn Trial.add(edit self, parts: [Int], checks: [Int] = []) {
  for part in parts {
    if not @model.parts.add(part) { continue }
    @ids_of_parts[part] = if is_page(part) {
      Int(@book.audit.save_page(none, Page { name: "Page {part}" }))
    } else {
      Int(@book.audit.save_component(none, Component { name: "Part {part}" }))
    }
  }

  for n in checks {
    if not @model.checks.add(n) { continue }
    @ids_of_checks[n] = @book.audit.save_check(none, Check { code: "Check {n}", title: "It works" })
  }
}

fn Trial.toggle(edit self, holder: Int, toggled: Int) {
  @add([holder, toggled])
  var held = @model.held_by(holder)
  if held.has(toggled) { held.retain(part => part != toggled) } else { held.push(toggled) }
  parts = held.map(part => @component(part))
  expect_same(@model.set_parts(holder, held), () => if is_page(holder) {
    _ = @book.audit.save_page(@page(holder), Page { name: "Page {holder}", parts })
  } else {
    _ = @book.audit.save_component(@component(holder), Component { name: "Part {holder}", parts })
  })
}

fn Trial.remove_part(edit self, part: Int) {
  expect_same(@model.remove_part(part), () => match @subject(part) {
    :page(id) => @book.audit.remove_page(id)
    :component(id) => @book.audit.remove_component(id)
  })
}

fn Trial.remove_check(edit self, check: Int) {
  expect_same(@model.remove_check(check), () => @book.audit.remove_check(@ids_of_checks[check]))
}

fn Trial.route(edit self, pages: [Int]) {
  @add(pages)
  @model.steps = pages
  id = @book.audit.journeys.keys().first()
  if not pages.is_empty() {
    steps = pages.map(page => Step { page: @page(page) })
    _ = @book.audit.save_journey(id, Journey { name: "Journey", steps })
  } else if id is some(saved) {
    @book.audit.remove_journey(saved)
  }
}

fn Trial.record(edit self, part: Int, check: Int, outcome: Outcome) {
  @add([part], [check])
  expect_same(@model.record(part, check, outcome), () => {
    @book.audit.record(@subject(part), @ids_of_checks[check], outcome)
  })
}

fn Trial.make_exception(
  edit self,
  page: Int,
  part: Int,
  check: Int,
  outcome: Outcome,
  names: [Int],
) {
  @add([page, part], [check])
  made = Exception { outcome, reason: "It differs", waives: names.map(id => FindingId(id)) }
  expect_same(@model.make_exception((page, part, check), outcome, names), () => {
    @book.audit.make_exception(@spot(page, part, check), made)
  })
}

fn Trial.remove_exception(edit self, page: Int, part: Int, check: Int) {
  @model.remove_exception((page, part, check))
  @book.audit.remove_exception(@spot(page, part, check))
}

fn Trial.log(edit self, finding: Finding) {
  @add([finding.part, finding.only_on else finding.part], finding.checks.keys())
  (checks, place) = (@check_ids(finding.checks), @place(finding.part, finding.only_on))
  expect_same(@model.log(finding), () => {
    id = @book.audit.log_finding(checks, place, Fault { title: "Fault {finding.title}" })
    expect id == FindingId(@model.findings_logged)
  })
}

fn Trial.edit_finding(edit self, id: Int, checks: Set<Int>, title: Int) {
  @add([], checks.keys())
  expect_same(@model.edit_finding(id, checks, title), () => {
    @book.audit.edit_finding(FindingId(id), @check_ids(checks), Fault { title: "FAULT {title}" })
  })
}

fn Trial.withdraw(edit self, id: Int) {
  @model.withdraw(id)
  @book.withdraw_finding(FindingId(id))
}

// `numbers` is in order, and has none twice.
fn Trial.merge(edit self, numbers: [Int], part: Int, only_on: Int?) {
  @add([part, only_on else part])
  was = copy @model
  refusal = @model.merge(numbers, part, only_on)

  (ids, place) = (Set.of(numbers.map(n => FindingId(n))), @place(part, only_on))
  expect Set.of(@book.audit.left_out(ids, place)) == @page_set(was.left_out(numbers, part, only_on))
  told = newly_failing(@book, ids, place) catch _ { [] }
  expect_same(refusal, () => {
    kept = @book.merge(ids, place)
    expect kept == FindingId(numbers[0])
  })

  if refusal is none { @expect_told(was, told) }
}

// She was told of just the verdicts that a merge has changed, and each of those is now Failed.
fn Trial.expect_told(self, was: Model, told: [NewFailures]) {
  expect told.all(failures => not failures.pages.is_empty())
  for page in was.pages() {
    for check in was.checks {
      id = @ids_of_checks[check]
      (before, after) = (was.verdict(page, check), @book.audit.verdict(@page(page), id))
      expect after == before or after == :failed
      expect told.any(it => it.check == id and it.pages.has(@page(page))) == (after != before)
    }
  }
}

fn Trial.claim_fix(edit self, id: Int) {
  serial = @new_serial()
  statement = Claim { day: january(@model.today), note: "{serial}" }
  expect_same(@model.claim_fix(id, serial), () => @book.claim_fix(FindingId(id), statement))
}

fn Trial.drop_claim(edit self, id: Int) {
  @model.drop_claim(id)
  @book.drop_claim(FindingId(id))
}

// `sheet` has a finding's number and a status for each row.
fn Trial.read_csv(edit self, sheet: [(Int, Cell)]) {
  written = sheet.map(((number, status)) => Row { number, status, serial: @new_serial() })
  expected = @model.read_csv(written)

  lines = written.map(row => "\nF{row.number},{row.status.words},{row.serial}")
  rows = read_rows("Finding,Status,Note{lines.join("")}")
  shown = preview(@book, rows)
  expect Set.of(shown.changes.keys().map(id => Int(id))) == expected.changed
  expect shown.left_out.map(it => it.row.line) == expected.left_out
  take_statuses(edit @book, rows, shown, january(@model.today))
  expect preview(@book, rows).changes.is_empty()
}

fn Trial.retest(edit self, id: Int, page: Int?, is_fixed: Bool, passing: Set<Int>) {
  @add([], passing.keys())
  if page is some(part) { @add([part]) }
  serial = @new_serial()
  (tried, day, checks) = (page.map(part => @page(part)), january(@model.today), @check_ids(passing))
  expect_same(@model.retest(id, page, is_fixed, passing, serial), () => {
    @book.retest(FindingId(id), tried, day, is_fixed, passing: checks, note: "{serial}")
  })
}

fn check_set(checks: Checks) -> Set<Int> { Set.of(checks.map(check => Int(check))) }

fn Trial.pick_finding(self, n: u8) -> Int? {
  @model.findings.keys().get(Int(n) % max(@model.findings.size, 1))
}

fn Trial.pick_findings(self, picks: [u8]) -> List<Int> {
  Set.of(picks.filter_map(n => @pick_finding(n))).keys().sorted()
}

fn Trial.pick_by_bits(self, bits: u8) -> List<Int> {
  @model.findings.keys().filter(id => (bits >> (id % 8)) & 1 == 1)
}

fn Trial.pick_rows(self, sheet: Sheet) -> List<(Int, Cell)> {
  sheet.map(((n, status)) => (Int(n) % (@model.findings_logged + 1) + 1, status))
}

fn Trial.play(edit self, move: Move) {
  match move {
    :toggle(holder, held) => @toggle(holder, held)
    :remove_part(part) => @remove_part(part)
    :remove_check(check) => @remove_check(check)
    :route(pages) => @route(pages.map(page => Int(page)))
    :record(part, check, outcome) => @record(part, check, outcome)
    :log(part, checks, title, only_on) => @log(Finding {
      part,
      checks: check_set(checks),
      title,
      only_on: if is_page(part) { none } else { only_on },
    })
    :reword(n, title) => {
      id = @pick_finding(n) else return
      @edit_finding(id, copy @model.findings[id].checks, title)
    }
    :change_checks(n, checks, retitle) => {
      id = @pick_finding(n) else return
      @edit_finding(
        id,
        check_set(checks),
        retitle.map(it => Int(it)) else @model.findings[id].title,
      )
    }
    :merge(picks, part, only_on) =>
      @merge(@pick_findings(picks), part, if is_page(part) { none } else { only_on })
    :merge_into_first(picks) => {
      finding = copy @model.findings[@pick_finding(picks.first() else return) else return]
      @merge(@pick_findings(picks), finding.part, finding.only_on)
    }
    :withdraw(n) => @withdraw(@pick_finding(n) else return)
    :make_exception(page, part, check, outcome, names) =>
      @make_exception(page, part, check, outcome, @pick_by_bits(names))
    :except_finding(n, page, at, outcome, names) => {
      finding = copy @model.findings[@pick_finding(n) else return]
      check = finding.checks.keys()[Int(at) % finding.checks.size]
      if not is_page(finding.part) {
        @make_exception(page, finding.part, check, outcome, @pick_by_bits(names))
      }
    }
    :remove_exception(n) => {
      spots = @model.exceptions.keys()
      (page, part, check) = spots.get(Int(n) % max(spots.size, 1)) else return
      @remove_exception(page, part, check)
    }
    :set_clock(day) => @model.today = day
    :claim_fix(n) => @claim_fix(@pick_finding(n) else return)
    :drop_claim(n) => @drop_claim(@pick_finding(n) else return)
    :read_csv(sheet) => @read_csv(@pick_rows(sheet))
    :retest(n, page, is_fixed, passing) =>
      @retest(@pick_finding(n) else return, page, is_fixed, check_set(passing))
  }
}

fn Trial.compare_verdicts(self) {
  (model, audit) = (@model, @book.audit)
  expect audit.pages.size + audit.components.size == model.parts.size
  expect audit.exceptions.values().sum(exception => exception.waives.size) == model.named.size
  expect model.named.all(
    ((spot, id)) => audit.is_waived(FindingId(id), @spot(spot.0, spot.1, spot.2))
  )
  expect audit.checks.size == model.checks.size and audit.exceptions.size == model.exceptions.size
  for check in model.checks {
    id = @ids_of_checks[check]
    expect audit.check_verdict(id) == model.check_verdict(check)
    for part in model.parts {
      expect audit.own_verdict(@subject(part), id) == model.own_verdict(part, check)
      if is_page(part) {
        expect audit.verdict(@page(part), id) == model.verdict(part, check)
        continue
      }

      for page in model.pages().filter(page => model.holds(page, part)) {
        expect audit.spot_verdict(@spot(page, part, check)) == model.part_verdict(page, part, check)
      }
    }
  }

  for page in model.pages() {
    expect audit.page_verdict(@page(page)) == model.page_verdict(page)
  }

  for _, journey in audit.journeys {
    expect audit.journey_verdict(journey) == model.journey_verdict()
  }
}

fn Trial.page_set(self, pages: [Int]) -> Set<PageId> { Set.of(pages.map(page => @page(page))) }

fn Trial.compare_findings(self) {
  open = @model.findings.keys().filter(id => @model.findings[id].is_open)
  expect @book.audit.findings.keys().map(id => Int(id)) == @model.findings.keys()
  expect @book.audit.open_findings().map(id => Int(id)) == open
  for number in 1..=@model.findings_logged {
    now = @model.finding_numbered(number)
    expect @book.audit.finding_numbered(FindingId(number)) == now.map(n => FindingId(n))
  }

  for number, finding in @model.findings {
    id = FindingId(number)
    pages = @model.pages_of(number)
    expect @book.audit.findings[id].checks == Set.of(@check_ids(finding.checks))
    expect @book.audit.pages_today(id)
      == pages.map(page => @page(page)).sorted_by(page => Int(page))
    status: Status = if finding.is_claimed() {
      :claimed
    } else if finding.is_open {
      :open
    } else {
      :fixed
    }

    expect @book.status(id) == status
    expect @book.claims.get(id)?.note == finding.waiting.map(it => "{it.serial}")
    @compare_history(id, finding)
    @compare_shown_pages(id, finding)
  }
}

// What the screens and the CSV say of a fault's pages and journeys.
fn Trial.compare_shown_pages(self, id: FindingId, finding: Finding) {
  (audit, failed) = (@book.audit, @model.said_to_fail(Int(id)))
  pages = Set.of(failed.map(it => it.0)).keys().sorted_by(page => Int(@page(page)))
  expect shown_page_names(audit, id) == pages.map(page => {
    codes = failed.filter(it => it.0 == page).map(it => "Check {it.1}").sorted()
    if codes.size == finding.checks.size {
      "Page {page}"
    } else {
      "Page {page} ({listed(codes)} only)"
    }
  })

  is_on_journey = @model.steps.any(page => pages.has(page))
  expect audit.shown_journeys(id).is_empty() == not is_on_journey
  expect shown_reach_phrase(audit, id)
    == pages.size.with_noun("page", "pages") + if is_on_journey { ", 1 journey" } else { "" }

  drawn = spread_of(audit, id).first_where(column => column.title == "Pages")?.nodes else []
  expect drawn.filter(node => not node.is_spared).map(node => node.label).sorted()
    == pages.map(page => "Page {page}").sorted()
}

fn Trial.compare_history(self, id: FindingId, finding: Finding) {
  shown = @book.history(id).map(entry => {
    words = match entry.event {
      :claimed(statement) => statement.note
      :retested(retest) => retest.note
    }

    serial = words.to_int() else panic("each has its serial")
    Entry { serial, number: Int(entry.number), day: Int(entry.day().day) }
  })

  if finding.other_numbers.is_empty() {
    expect shown == finding.history()
    return
  }

  // Those of one day and one number stay in the order in which they were recorded.
  expect shown.map(it => it.day) == shown.map(it => it.day).sorted()
  expect shown.sorted_by(it => (it.day, it.number))
    == finding.history().sorted_by(it => (it.day, it.number, it.serial))
}

fn Trial.compare_gaps(self) {
  (found, expected) = (gaps(@book.audit), @model.gaps())
  expect found.sum(gap => gap.checks.size) == expected.size
  for gap in found {
    here = expected.filter(it => @place(it.part, it.only_on) == gap.place)
    expect not here.is_empty()
    expect Set.of(gap.checks) == Set.of(here.map(it => @ids_of_checks[it.check]))
    expect Set.of(gap.pages(@book.audit)) == @page_set(here.flat_map(it => it.holds_up))
  }
}

// The plan isn't always the shortest, but with three pages it can't miss.
fn Trial.compare_plan(self) {
  plan = plan_retest(@book)
  var shortest = @model.shortest_plans()
  if @model.last_retested_on is some(page) and shortest.any(pages => pages.has(page)) {
    shortest.retain(pages => pages.has(page))
  }

  visited = Set.of(plan.visits.map(visit => visit.page))
  expect shortest.any(pages => pages.size == plan.visits.size and @page_set(pages) == visited)
  for number, finding in @model.findings {
    id = FindingId(number)
    pages = @page_set(@model.closers_of(number))
    first = plan.visits
      .map(visit => visit.page)
      .filter(page => finding.is_claimed() and pages.has(page))
      .first()
    under =
      plan.visits.flat_map(visit => visit.findings.filter(it => it == id).map(_ => visit.page))
    expect under.size <= 1 and under.first() == first
    expect plan.unplaced.has(id) == (finding.is_claimed() and pages.size == 0)
  }

  expect plan.visits.sum(visit => visit.findings.size) + plan.unplaced.size
    == @model.findings.count((_, finding) => finding.is_claimed())
}

test "a book agrees with the model after every move, and reads back from JSON" (
  starts_tested: Bool,
  starts_faulty: Bool,
  moves: List<Move>,
) {
  set_time_limit(120s)
  var trial = Trial {}

  // Random moves alone would seldom nest anything, leave a page with nothing untested, or have
  // several claimed fixes waiting.
  trial.add([], [0, 1, 2])
  for (holder, held) in [(3, 0), (0, 1), (1, 2), (4, 1), (5, 2)] { trial.toggle(holder, held) }
  trial.route([3, 4])
  if starts_tested {
    for part in 0..6 {
      for check in 0..3 { trial.record(part, check, :passed) }
    }
  }

  if starts_faulty {
    for at, part in [2, 2, 1] {
      trial.log(Finding { part, checks: Set.of([0, at]), only_on: none, title: at })
      trial.claim_fix(at + 1)
    }
  }

  for move in moves {
    trial.play(move)
    trial.compare_verdicts()
    trial.compare_findings()
    trial.compare_gaps()
    trial.compare_plan()
    expect read_book(json.encode(trial.book)) == trial.book
  }

  fresh = preview(trial.book, read_rows(findings_csv(trial.book)))
  expect fresh.changes.is_empty() and fresh.left_out.is_empty()
}

// Random moves alone would seldom fix a fault and then change the sample under it.
test "a fixed fault's pages agree with the model, whatever happens afterwards" (moves: List<Move>) {
  set_time_limit(120s)
  var trial = Trial {}
  trial.add([], [0, 1, 2])
  for (holder, held) in [(3, 0), (0, 1), (1, 2), (4, 1), (5, 1)] { trial.toggle(holder, held) }
  trial.route([4])
  for part in [0, 1] {
    trial.log(Finding { part, checks: Set.of([0, 1]), only_on: none, title: 0 })
  }

  for (page, check) in [(4, 0), (4, 1), (5, 0)] {
    trial.make_exception(page, 1, check, :passed, [1, 2])
  }

  for id in [1, 2] { trial.retest(id, 3, true, Set()) }
  for move in moves {
    trial.play(move)
    trial.compare_findings()
    trial.compare_verdicts()
    expect read_book(json.encode(trial.book)) == trial.book
  }
}

// Random moves alone would seldom read a file into a book that has every kind of finding.
test "files of statuses agree with the model, for merged, claimed and fixed faults" (
  sheets: List<Sheet>,
) {
  var trial = Trial {}
  for title in 1..=4 {
    trial.log(Finding { part: 3, checks: Set.of([0]), only_on: none, title })
  }

  trial.merge([1, 2], 3, none)
  trial.claim_fix(3)
  trial.retest(4, 3, true, Set())
  for sheet in sheets {
    trial.play(:read_csv(sheet))
    trial.compare_findings()
    trial.compare_verdicts()
  }
}
