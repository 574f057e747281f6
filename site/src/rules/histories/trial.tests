// A book and a model of it, side by side. Each change is made to both, and has to be refused by
// both for the same reason, or by neither.
import time
import ../audit { Check, CheckId, Exception, Journey, Outcome, Page, PageId, Spot, Step, Subject }
import ../book { Book }
import ../client_csv { read_rows }
import ../client_statuses { preview, take_statuses }
import ../finding { Claim, Fault, FindingId, Place }
import ../merge_preview { NewFailures, newly_failing }
import ../nesting { Component, ComponentId }
import ../refusal { Refusal }
import ./model { Cell, Finding, Model, Row, is_page }

// The two maps have the id that the book gave to each part and check.
pub data Trial {
  model: Model = Model {},
  book: Book = Book(),
  ids_of_parts: Map<Int, Int> = Map(),
  ids_of_checks: Map<Int, CheckId> = Map(),
  serials_given: Int = 0,
}

fn january(day: Int) -> time.Date { time.Date.of(2027, 1, day) else panic("that's a date") }

// Each claim and retest has a serial as its note, so that it can be told apart in a history.
fn Trial.new_serial(edit self) -> Int {
  @serials_given += 1
  @serials_given
}

// Makes a change to the book, which has to be refused just as the model's was, or else go ahead.
fn expect_same(expected: Refusal?, change: fn() fails Refusal) {
  change() catch given {
    expect given == expected
    return
  }

  expect expected is none
}

pub fn Trial.page(self, part: Int) -> PageId { PageId(@ids_of_parts[part]) }
fn Trial.component(self, part: Int) -> ComponentId { ComponentId(@ids_of_parts[part]) }

pub fn Trial.subject(self, part: Int) -> Subject {
  if is_page(part) { :page(@page(part)) } else { :component(@component(part)) }
}

pub fn Trial.place(self, part: Int, only_on: Int?) -> Place {
  if only_on is some(page) { return :local(@page(page), @component(part)) }
  if is_page(part) { :page(@page(part)) } else { :shared(@component(part)) }
}

pub fn Trial.spot(self, page: Int, part: Int, check: Int) -> Spot {
  Spot { page: @page(page), component: @component(part), check: @ids_of_checks[check] }
}

pub fn Trial.check_ids(self, checks: Set<Int>) -> List<CheckId> {
  checks.map(check => @ids_of_checks[check])
}

pub fn Trial.page_set(self, pages: [Int]) -> Set<PageId> { Set.of(pages.map(page => @page(page))) }

// A move that names something that has been removed adds it afresh.
pub fn Trial.add(edit self, parts: [Int], checks: [Int] = []) {
  for part in parts {
    if not @model.parts.add(part) { continue }
    @ids_of_parts[part] = if is_page(part) {
      Int(@book.audit.save_page(none, Page { name: "Page {part}" }))
    } else {
      Int(@book.audit.save_component(none, Component { name: "Part {part}" }))
    }
  }

  for n in checks {
    if not @model.checks.add(n) { continue }
    @ids_of_checks[n] = @book.audit.save_check(none, Check { code: "Check {n}", title: "It works" })
  }
}

pub fn Trial.toggle(edit self, holder: Int, toggled: Int) {
  @add([holder, toggled])
  var held = @model.held_by(holder)
  if held.has(toggled) { held.retain(part => part != toggled) } else { held.push(toggled) }
  parts = held.map(part => @component(part))
  expect_same(@model.set_parts(holder, held), () => if is_page(holder) {
    _ = @book.audit.save_page(@page(holder), Page { name: "Page {holder}", parts })
  } else {
    _ = @book.audit.save_component(@component(holder), Component { name: "Part {holder}", parts })
  })
}

pub fn Trial.remove_part(edit self, part: Int) {
  expect_same(@model.remove_part(part), () => match @subject(part) {
    :page(id) => @book.audit.remove_page(id)
    :component(id) => @book.audit.remove_component(id)
  })
}

pub fn Trial.remove_check(edit self, check: Int) {
  expect_same(@model.remove_check(check), () => @book.audit.remove_check(@ids_of_checks[check]))
}

pub fn Trial.route(edit self, pages: [Int]) {
  @add(pages)
  @model.steps = pages
  id = @book.audit.journeys.keys().first()
  if not pages.is_empty() {
    steps = pages.map(page => Step { page: @page(page) })
    _ = @book.audit.save_journey(id, Journey { name: "Journey", steps })
  } else if id is some(saved) {
    @book.audit.remove_journey(saved)
  }
}

pub fn Trial.record(edit self, part: Int, check: Int, outcome: Outcome) {
  @add([part], [check])
  expect_same(@model.record(part, check, outcome), () => {
    @book.audit.record(@subject(part), @ids_of_checks[check], outcome)
  })
}

pub fn Trial.make_exception(
  edit self,
  page: Int,
  part: Int,
  check: Int,
  outcome: Outcome,
  names: [Int],
) {
  @add([page, part], [check])
  made = Exception { outcome, reason: "It differs", waives: names.map(id => FindingId(id)) }
  expect_same(@model.make_exception((page, part, check), outcome, names), () => {
    @book.audit.make_exception(@spot(page, part, check), made)
  })
}

pub fn Trial.remove_exception(edit self, page: Int, part: Int, check: Int) {
  @model.remove_exception((page, part, check))
  @book.audit.remove_exception(@spot(page, part, check))
}

pub fn Trial.log(edit self, finding: Finding) {
  @add([finding.part, finding.only_on else finding.part], finding.checks.keys())
  (checks, place) = (@check_ids(finding.checks), @place(finding.part, finding.only_on))
  expect_same(@model.log(finding), () => {
    id = @book.audit.log_finding(checks, place, Fault { title: "Fault {finding.title}" })
    expect id == FindingId(@model.findings_logged)
  })
}

pub fn Trial.edit_finding(edit self, id: Int, checks: Set<Int>, title: Int) {
  @add([], checks.keys())
  expect_same(@model.edit_finding(id, checks, title), () => {
    @book.audit.edit_finding(FindingId(id), @check_ids(checks), Fault { title: "FAULT {title}" })
  })
}

pub fn Trial.withdraw(edit self, id: Int) {
  @model.withdraw(id)
  @book.withdraw_finding(FindingId(id))
}

// `numbers` is in order, and has none twice.
pub fn Trial.merge(edit self, numbers: [Int], part: Int, only_on: Int?) {
  @add([part, only_on else part])
  was = copy @model
  refusal = @model.merge(numbers, part, only_on)

  (ids, place) = (Set.of(numbers.map(n => FindingId(n))), @place(part, only_on))
  expect Set.of(@book.audit.left_out(ids, place)) == @page_set(was.left_out(numbers, part, only_on))
  told = newly_failing(@book, ids, place) catch _ { [] }
  expect_same(refusal, () => {
    kept = @book.merge(ids, place)
    expect kept == FindingId(numbers[0])
  })

  if refusal is none { @expect_told(was, told) }
}

// She was told of just the verdicts that a merge has changed, and each of those is now Failed.
fn Trial.expect_told(self, was: Model, told: [NewFailures]) {
  expect told.all(failures => not failures.pages.is_empty())
  for page in was.pages() {
    for check in was.checks {
      id = @ids_of_checks[check]
      (before, after) = (was.verdict(page, check), @book.audit.verdict(@page(page), id))
      expect after == before or after == :failed
      expect told.any(it => it.check == id and it.pages.has(@page(page))) == (after != before)
    }
  }
}

pub fn Trial.claim_fix(edit self, id: Int) {
  serial = @new_serial()
  statement = Claim { day: january(@model.today), note: "{serial}" }
  expect_same(@model.claim_fix(id, serial), () => @book.claim_fix(FindingId(id), statement))
}

pub fn Trial.drop_claim(edit self, id: Int) {
  @model.drop_claim(id)
  @book.drop_claim(FindingId(id))
}

// `sheet` has a finding's number and a status for each row.
pub fn Trial.read_csv(edit self, sheet: [(Int, Cell)]) {
  written = sheet.map(((number, status)) => Row { number, status, serial: @new_serial() })
  expected = @model.read_csv(written)

  lines = written.map(row => "\nF{row.number},{row.status.words},{row.serial}")
  rows = read_rows("Finding,Status,Note{lines.join("")}")
  shown = preview(@book, rows)
  expect Set.of(shown.changes.keys().map(id => Int(id))) == expected.changed
  expect shown.left_out.map(it => it.row.line) == expected.left_out
  take_statuses(edit @book, rows, shown, january(@model.today))
  expect preview(@book, rows).changes.is_empty()
}

pub fn Trial.retest(edit self, id: Int, page: Int?, is_fixed: Bool, passing: Set<Int>) {
  @add([], passing.keys())
  if page is some(part) { @add([part]) }
  serial = @new_serial()
  (tried, day, checks) = (page.map(part => @page(part)), january(@model.today), @check_ids(passing))
  expect_same(@model.retest(id, page, is_fixed, passing, serial), () => {
    @book.retest(FindingId(id), tried, day, is_fixed, passing: checks, note: "{serial}")
  })
}
