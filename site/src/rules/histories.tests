// Runs random histories on a Book and on a plain model of it, and compares what they say.
import json
import time
import ../parts/spread { spread_of }
import ../spreadsheet { findings_csv }
import ../wording { listed, shown_page_names, shown_reach_phrase }
import ./audit { Check, CheckId, Exception, Journey, Outcome, Page, PageId, Spot, Step, Subject }
import ./book { Book, Status, read_book }
import ./client_csv { read_rows }
import ./client_statuses { preview, take_statuses }
import ./finding { Claim, Fault, FindingId, Place }
import ./gaps { gaps }
import ./merge_preview { newly_failing }
import ./model { Finding, Model, Note, is_page }
import ./nesting { Component, ComponentId }
import ./refusal { Refusal }
import ./retest_plan { plan_retest }

type PartNumber = Int where 0 <= it <= 5
type ComponentNumber = Int where 0 <= it <= 2
type PageNumber = Int where 3 <= it <= 5
type CheckNumber = Int where 0 <= it <= 2
type Checks = List<CheckNumber> where it.size <= 3
type Title = Int where 0 <= it <= 3
type Picks = List<u8> where it.size <= 3
type Day = Int where 1 <= it <= 3
type Stops = List<PageNumber> where it.size <= 3

table Cell | words: Str {
  blank    | ""
  open     | "Open"
  claimed  | "Fix claimed"
  fixed    | "Fixed"
  other    | "In progress"
}

// The rows of a client's file. A u8 picks any number that has been given out, or the next.
type Sheet = List<(u8, Cell)> where it.size <= 6

// A u8 picks one of the findings or exceptions that there are. `names` has a bit for each finding.
type Move =
  | toggle(holder: PartNumber, held: ComponentNumber)
  | remove_part(PartNumber)
  | remove_check(CheckNumber)
  | route(Stops)
  | record(PartNumber, CheckNumber, Outcome)
  | log(PartNumber, Checks, Title, only_on: PageNumber?)
  | reword(u8, Title)
  | change_checks(u8, Checks, retitle: Title?)
  | merge(Picks, PartNumber, only_on: PageNumber?)
  | merge_into_first(Picks)
  | withdraw(u8)
  | make_exception(PageNumber, ComponentNumber, CheckNumber, Outcome, names: u8)
  | except_finding(u8, PageNumber, check: u8, Outcome, names: u8)
  | remove_exception(u8)
  | set_clock(Day)
  | claim_fix(u8)
  | drop_claim(u8)
  | read_csv(Sheet)
  | retest(u8, PageNumber?, is_fixed: Bool, passing: Checks)

// The two maps have the id that the book gave to each part and check.
data Trial {
  model: Model = Model {},
  book: Book = Book(),
  ids_of_parts: Map<Int, Int> = Map(),
  ids_of_checks: Map<Int, CheckId> = Map(),
}

fn january(day: Int) -> time.Date { time.Date.of(2027, 1, day) else panic("that's a date") }

fn Trial.new_note(edit self, number: Int) -> Note {
  @model.notes_made += 1
  Note { serial: @model.notes_made, number, day: @model.today }
}

fn Trial.page(self, part: Int) -> PageId { PageId(@ids_of_parts[part]) }
fn Trial.component(self, part: Int) -> ComponentId { ComponentId(@ids_of_parts[part]) }

fn Trial.subject(self, part: Int) -> Subject {
  if is_page(part) { :page(@page(part)) } else { :component(@component(part)) }
}

fn Trial.place(self, part: Int, only_on: Int?) -> Place {
  if only_on is some(page) { return :local(@page(page), @component(part)) }
  if is_page(part) { :page(@page(part)) } else { :shared(@component(part)) }
}

fn Trial.spot(self, page: Int, part: Int, check: Int) -> Spot {
  Spot { page: @page(page), component: @component(part), check: @ids_of_checks[check] }
}

fn Trial.check_ids(self, checks: Set<Int>) -> List<CheckId> {
  checks.map(check => @ids_of_checks[check])
}

fn check_set(checks: Checks) -> Set<Int> { Set.of(checks.map(check => Int(check))) }

fn Trial.pick_finding(self, n: u8) -> Int? {
  @model.findings.keys().get(Int(n) % max(@model.findings.size, 1))
}

// A move that names something that has been removed adds it afresh.
fn Trial.add(edit self, parts: [Int], checks: [Int] = []) {
  for part in parts {
    if not @model.parts.add(part) { continue }
    @ids_of_parts[part] = if is_page(part) {
      Int(@book.audit.save_page(none, Page { name: "Page {part}" }))
    } else {
      Int(@book.audit.save_component(none, Component { name: "Part {part}" }))
    }
  }

  for n in checks {
    if not @model.checks.add(n) { continue }
    @ids_of_checks[n] = @book.audit.save_check(none, Check { code: "Check {n}", title: "It works" })
  }
}

fn Trial.save_parts(edit self, holder: Int, held: [Int]) {
  parts = held.map(part => @component(part))
  if is_page(holder) {
    _ = @book.audit.save_page(@page(holder), Page { name: "Page {holder}", parts })
  } else {
    _ = @book.audit.save_component(@component(holder), Component { name: "Part {holder}", parts })
  }
}

fn Trial.toggle(edit self, holder: Int, held: Int) {
  @add([holder, held])
  var links = copy @model.links
  if not links.add((holder, held)) { links.swap_remove((holder, held)) }
  parts = links.keys().filter(link => link.0 == holder).map(link => link.1)
  if @model.holds(held, holder) {
    expect @save_parts(holder, parts) fails :holds_itself
    return
  }

  @save_parts(holder, parts)
  @model.links = links
  @model.drop_strays()
}

fn Trial.remove_from_book(edit self, part: Int) {
  if is_page(part) {
    @book.audit.remove_page(@page(part))
  } else {
    @book.audit.remove_component(@component(part))
  }
}

fn Trial.remove_part(edit self, part: Int) {
  if @model.steps.has(part) {
    expect @remove_from_book(part) fails :in_journey
  } else if @model.findings.any((_, finding) => finding.part == part or finding.only_on == part) {
    expect @remove_from_book(part) fails :has_findings
  } else {
    @remove_from_book(part)
    @model.parts.swap_remove(part)
    @model.links.retain(link => link.0 != part and link.1 != part)
    @model.results.retain((key, _) => key.0 != part)
    @model.drop_strays()
    for _, edit finding in @model.findings {
      finding.failed_at_closing.retain(failed => failed.0 != part)
    }

    if @model.last_retested_on == part { @model.last_retested_on = none }
  }
}

fn Trial.remove_check(edit self, check: Int) {
  if @model.findings.any((_, finding) => finding.checks.has(check)) {
    expect @book.audit.remove_check(@ids_of_checks[check]) fails :has_findings
    return
  }

  @book.audit.remove_check(@ids_of_checks[check])
  @model.checks.swap_remove(check)
  @model.results.retain((key, _) => key.1 != check)
  @model.drop_strays()
}

fn Trial.route(edit self, pages: [Int]) {
  @add(pages)
  @model.steps = pages
  id = @book.audit.journeys.keys().first()
  if not pages.is_empty() {
    steps = pages.map(page => Step { page: @page(page) })
    _ = @book.audit.save_journey(id, Journey { name: "Journey", steps })
  } else if id is some(saved) {
    @book.audit.remove_journey(saved)
  }
}

fn Trial.record(edit self, part: Int, check: Int, outcome: Outcome) {
  @add([part], [check])
  if @model.is_blocked(part, check) {
    expect @book.audit.record(@subject(part), @ids_of_checks[check], outcome) fails :needs_retest
    return
  }

  @book.audit.record(@subject(part), @ids_of_checks[check], outcome)
  @model.results[(part, check)] = outcome
}

fn Trial.has_repeat(self, id: Int, finding: Finding) -> Bool {
  @model.findings.any((other, it) => {
    other != id
      and (it.part, it.only_on, it.title) == (finding.part, finding.only_on, finding.title)
      and it.checks.any(check => finding.checks.has(check))
  })
}

// Whether the finding would be open for one page and for every page.
fn Trial.has_twin(self, finding: Finding) -> Bool {
  finding.is_open and @model.findings.any((_, it) => {
    it.is_open
      and (it.part, it.title) == (finding.part, finding.title)
      and it.checks.any(check => finding.checks.has(check))
      and (it.only_on is none) != (finding.only_on is none)
  })
}

fn Trial.log(edit self, finding: Finding) {
  @add([finding.part, finding.only_on else finding.part], finding.checks.keys())
  id = @model.findings_logged + 1
  (ids, place) = (@check_ids(finding.checks), @place(finding.part, finding.only_on))
  fault = Fault { title: "Fault {finding.title}" }
  if finding.checks.is_empty() {
    expect @book.audit.log_finding(ids, place, fault) fails :no_checks
    return
  }

  if @has_repeat(id, finding) {
    expect @book.audit.log_finding(ids, place, fault) fails :makes_repeat
    return
  }

  if @has_twin(finding) {
    expect @book.audit.log_finding(ids, place, fault) fails :makes_twin
    return
  }

  expect @book.audit.log_finding(ids, place, fault) == FindingId(id)
  @model.findings_logged = id
  @model.findings[id] = finding
  @erase_under(finding)
}

fn Trial.erase_under(edit self, finding: Finding) {
  if finding.only_on is not none { return }
  for check in finding.checks { @model.results.swap_remove((finding.part, check)) }
}

fn Trial.edit_finding(edit self, id: Int, checks: Set<Int>, title: Int) {
  @add([], checks.keys())
  was = copy @model.findings[id]
  finding = Finding { ..copy was, checks, title }
  refusal: Refusal? = if checks.is_empty() {
    :no_checks
  } else if not was.is_open and checks != was.checks {
    :checks_settled
  } else if @has_repeat(id, finding) {
    :makes_repeat
  } else if @has_twin(finding) {
    :makes_twin
  } else {
    none
  }

  ids = @check_ids(checks)
  @book.audit.edit_finding(FindingId(id), ids, Fault { title: "FAULT {title}" }) catch given {
    expect given == refusal
    return
  }

  expect refusal is none
  @model.findings[id] = finding
  @erase_under(Finding { ..finding, checks: checks.difference(was.checks) })
  @model.named.retain(
    ((spot, named)) => named != id or checks.has(spot.2) == was.checks.has(spot.2)
  )
}

fn Trial.merge(edit self, picks: [u8], part: Int, only_on: Int?) {
  @add([part, only_on else part])
  numbers = Set.of(picks.filter_map(n => @pick_finding(n))).keys().sorted()
  (ids, place) = (Set.of(numbers.map(n => FindingId(n))), @place(part, only_on))
  if numbers.size < 2 {
    expect @book.merge(ids, place) fails :too_few
    return
  }

  was = copy @model
  (kept, merging) = (numbers[0], numbers.map(n => was.findings[n]))
  claims = merging.filter_map(it => it.waiting).sorted_by(note => note.day)
  waiting: Note? = if claims.size == merging.size { claims.last() } else { none }
  finding = Finding {
    part,
    only_on,
    checks: Set.of(merging.flat_map(it => it.checks.keys())),
    title: merging[0].title,
    waiting,
    notes: merging.flat_map(it => it.history()).filter(note => note != waiting),
    other_numbers: Set.of(numbers[1..] + merging.flat_map(it => it.other_numbers.keys())),
  }

  left_out = numbers
    .flat_map(n => was.pages_of(n))
    .filter(page => if only_on is some(only) { page != only } else { not was.holds(page, part) })
  @model.findings.retain((n, _) => not numbers.has(n))
  refusal: Refusal? = if merging.any(it => not it.is_open) {
    :merges_fixed
  } else if not left_out.is_empty() {
    :leaves_out
  } else if @has_repeat(kept, finding) or @has_twin(finding) {
    :merges_to_duplicate
  } else {
    none
  }

  @model.findings = was.findings
  expect Set.of(@book.audit.left_out(ids, place)) == @page_set(left_out)
  told = newly_failing(@book, ids, place) catch _ { [] }
  merged = @book.merge(ids, place) catch given {
    expect given == refusal
    return
  }

  expect refusal is none and merged == FindingId(kept)
  @model.findings.retain((n, _) => not numbers[1..].has(n))
  @model.findings[kept] = finding
  @erase_under(finding)
  @model.named.retain(((_, named)) => not numbers.has(named))
  for ((page, held, check), named) in was.named {
    if numbers.has(named) and held == part and not numbers.any(n => was.reaches(page, check, n)) {
      @model.named.add(((page, held, check), kept))
    }
  }

  expect told.all(failures => not failures.pages.is_empty())
  for page in was.pages() {
    for check in was.checks {
      id = @ids_of_checks[check]
      (before, after) = (was.verdict(page, check), @book.audit.verdict(@page(page), id))
      expect after == before or after == :failed
      expect told.any(it => it.check == id and it.pages.has(@page(page))) == (after != before)
    }
  }
}

// This replaces any exception that's there, along with the faults that it named.
fn Trial.make_exception(edit self, page: Int, part: Int, check: Int, outcome: Outcome, names: u8) {
  @add([page, part], [check])
  waives = @model.findings.keys().filter(id => (names >> (id % 8)) & 1 == 1)
  made = Exception { outcome, reason: "It differs", waives: waives.map(id => FindingId(id)) }
  if not @model.holds(page, part) {
    expect @book.audit.make_exception(@spot(page, part, check), made) fails :gone
    return
  }

  @book.audit.make_exception(@spot(page, part, check), made)
  @model.exceptions[(page, part, check)] = outcome
  @waive(page, part, check, waives)
}

fn Trial.waive(edit self, page: Int, part: Int, check: Int, waives: [Int]) {
  @model.named.retain(((spot, _)) => spot != (page, part, check))
  for id in waives { @model.named.add(((page, part, check), id)) }
}

fn Trial.remove_exception(edit self, n: u8) {
  spots = @model.exceptions.keys()
  (page, part, check) = spots.get(Int(n) % max(spots.size, 1)) else return
  @book.audit.remove_exception(@spot(page, part, check))
  @model.exceptions.swap_remove((page, part, check))
  @waive(page, part, check, [])
}

fn Trial.claim_fix(edit self, id: Int) {
  note = @new_note(id)
  statement = Claim { day: january(note.day), note: "{note.serial}" }
  if not @model.findings[id].is_open {
    expect @book.claim_fix(FindingId(id), statement) fails :already_fixed
    return
  }

  @book.claim_fix(FindingId(id), statement)
  @model.findings[id].waiting = note
}

fn Trial.read_csv(edit self, sheet: [(u8, Cell)]) {
  numbers = sheet.map(((n, _)) => Int(n) % (@model.findings_logged + 1) + 1)
  ids = numbers.map(number => @model.finding_numbered(number))
  said = List.filled_by(sheet.size, at => (ids[at], sheet[at].1))
  was = copy @model
  var text = "Finding,Status,Note", changed = Set<FindingId>(), left_out = List<Int>()
  for at, (_, cell) in sheet {
    note = @new_note(ids[at] else numbers[at])
    text.add("\nF{numbers[at]},{cell.words},{note.serial}")
    id = ids[at] else {
      left_out.push(at + 2)
      continue
    }

    if cell == :blank { continue }
    finding = was.findings[id]
    is_disputed = said.any(other => other.0 == id and other.1 != :blank and other.1 != cell)
    needs_retest = if cell == :fixed { finding.is_claimed() } else { not finding.is_open }
    if cell == :other or is_disputed or needs_retest {
      left_out.push(at + 2)
    } else if finding.is_open
        and finding.is_claimed() == (cell == :open)
        and changed.add(FindingId(id)) {
      @model.findings[id].waiting = if cell == :open { none } else { note }
    }
  }

  rows = read_rows(text)
  shown = preview(@book, rows)
  expect Set.of(shown.changes.keys()) == changed
  expect shown.left_out.map(it => it.row.line) == left_out
  take_statuses(edit @book, rows, shown, january(@model.today))
  expect preview(@book, rows).changes.is_empty()
}

fn Trial.retest(edit self, id: Int, page: Int?, is_fixed: Bool, passing: Set<Int>) {
  @add([], passing.keys())
  if page is some(part) { @add([part]) }
  finding = copy @model.findings[id]
  (note, day) = (@new_note(id), january(@model.today))
  tried = page.map(part => @page(part))
  pages = @model.pages_of(id)
  if not (if page is some(part) { pages.has(part) } else { pages.is_empty() }) {
    expect @book.retest(FindingId(id), tried, day, is_fixed) fails :not_there_today
    return
  }

  if is_fixed and finding.is_open and page is some(part) and not @model.closers_of(id).has(part) {
    expect @book.retest(FindingId(id), tried, day, is_fixed) fails :differs_here
    return
  }

  if not is_fixed and not finding.is_open and @has_twin(Finding { ..finding, is_open: true }) {
    expect @book.retest(FindingId(id), tried, day, is_fixed) fails :reopens_duplicate
    return
  }

  @book.retest(
    FindingId(id),
    tried,
    day,
    is_fixed,
    passing: @check_ids(passing),
    note: "{note.serial}",
  )
  @model.findings[id] = Finding {
    ..finding,
    is_open: not is_fixed,
    waiting: none,
    notes: finding.history() + [note],
    failed_at_closing: @model.said_to_fail(id),
  }

  @model.last_retested_on = page
  if finding.only_on is none and finding.is_open == is_fixed {
    for check in finding.checks {
      is_pass = passing.has(check) and not @model.is_blocked(finding.part, check)
      @model.results[(finding.part, check)] = if is_pass { :passed } else { :untested }
    }
  }
}

fn Trial.play(edit self, move: Move) {
  match move {
    :toggle(holder, held) => @toggle(holder, held)
    :remove_part(part) => @remove_part(part)
    :remove_check(check) => @remove_check(check)
    :route(pages) => @route(pages.map(page => Int(page)))
    :record(part, check, outcome) => @record(part, check, outcome)
    :log(part, checks, title, only_on) => @log(Finding {
      part,
      checks: check_set(checks),
      title,
      only_on: if is_page(part) { none } else { only_on },
    })
    :reword(n, title) => {
      id = @pick_finding(n) else return
      @edit_finding(id, copy @model.findings[id].checks, title)
    }
    :change_checks(n, checks, retitle) => {
      id = @pick_finding(n) else return
      @edit_finding(
        id,
        check_set(checks),
        retitle.map(it => Int(it)) else @model.findings[id].title,
      )
    }
    :merge(picks, part, only_on) => @merge(picks, part, if is_page(part) { none } else { only_on })
    :merge_into_first(picks) => {
      finding = copy @model.findings[@pick_finding(picks.first() else return) else return]
      @merge(picks, finding.part, finding.only_on)
    }
    :withdraw(n) => {
      id = @pick_finding(n) else return
      @book.withdraw_finding(FindingId(id))
      @model.findings.retain((other, _) => other != id)
    }
    :make_exception(page, part, check, outcome, names) =>
      @make_exception(page, part, check, outcome, names)
    :except_finding(n, page, at, outcome, names) => {
      finding = copy @model.findings[@pick_finding(n) else return]
      check = finding.checks.keys()[Int(at) % finding.checks.size]
      if not is_page(finding.part) { @make_exception(page, finding.part, check, outcome, names) }
    }
    :remove_exception(n) => @remove_exception(n)
    :set_clock(day) => @model.today = day
    :claim_fix(n) => @claim_fix(@pick_finding(n) else return)
    :drop_claim(n) => {
      id = @pick_finding(n) else return
      @book.drop_claim(FindingId(id))
      @model.findings[id].waiting = none
    }
    :read_csv(sheet) => @read_csv(sheet)
    :retest(n, page, is_fixed, passing) =>
      @retest(@pick_finding(n) else return, page, is_fixed, check_set(passing))
  }
}

fn Trial.compare_verdicts(self) {
  (model, audit) = (@model, @book.audit)
  expect audit.pages.size + audit.components.size == model.parts.size
  expect audit.exceptions.values().sum(exception => exception.waives.size) == model.named.size
  expect model.named.all(
    ((spot, id)) => audit.is_waived(FindingId(id), @spot(spot.0, spot.1, spot.2))
  )
  expect audit.checks.size == model.checks.size and audit.exceptions.size == model.exceptions.size
  for check in model.checks {
    id = @ids_of_checks[check]
    expect audit.check_verdict(id) == model.check_verdict(check)
    for part in model.parts {
      expect audit.own_verdict(@subject(part), id) == model.own_verdict(part, check)
      if is_page(part) {
        expect audit.verdict(@page(part), id) == model.verdict(part, check)
        continue
      }

      for page in model.pages().filter(page => model.holds(page, part)) {
        expect audit.spot_verdict(@spot(page, part, check)) == model.part_verdict(page, part, check)
      }
    }
  }

  for page in model.pages() {
    expect audit.page_verdict(@page(page)) == model.page_verdict(page)
  }

  for _, journey in audit.journeys {
    expect audit.journey_verdict(journey) == model.journey_verdict()
  }
}

fn Trial.page_set(self, pages: [Int]) -> Set<PageId> { Set.of(pages.map(page => @page(page))) }

fn Trial.compare_findings(self) {
  open = @model.findings.keys().filter(id => @model.findings[id].is_open)
  expect @book.audit.findings.keys().map(id => Int(id)) == @model.findings.keys()
  expect @book.audit.open_findings().map(id => Int(id)) == open
  for number in 1..=@model.findings_logged {
    now = @model.finding_numbered(number)
    expect @book.audit.finding_numbered(FindingId(number)) == now.map(n => FindingId(n))
  }

  for number, finding in @model.findings {
    id = FindingId(number)
    pages = @model.pages_of(number)
    expect @book.audit.findings[id].checks == Set.of(@check_ids(finding.checks))
    expect @book.audit.pages_today(id)
      == pages.map(page => @page(page)).sorted_by(page => Int(page))
    status: Status = if finding.is_claimed() {
      :claimed
    } else if finding.is_open {
      :open
    } else {
      :fixed
    }

    expect @book.status(id) == status
    expect @book.claims.get(id)?.note == finding.waiting.map(note => "{note.serial}")
    @compare_history(id, finding)
    @compare_shown_pages(id, finding)
  }
}

// What the screens and the CSV say of a fault's pages and journeys.
fn Trial.compare_shown_pages(self, id: FindingId, finding: Finding) {
  (audit, failed) = (@book.audit, @model.said_to_fail(Int(id)))
  pages = Set.of(failed.map(it => it.0)).keys().sorted_by(page => Int(@page(page)))
  expect shown_page_names(audit, id) == pages.map(page => {
    codes = failed.filter(it => it.0 == page).map(it => "Check {it.1}").sorted()
    if codes.size == finding.checks.size {
      "Page {page}"
    } else {
      "Page {page} ({listed(codes)} only)"
    }
  })

  is_on_journey = @model.steps.any(page => pages.has(page))
  expect audit.shown_journeys(id).is_empty() == not is_on_journey
  expect shown_reach_phrase(audit, id)
    == pages.size.with_noun("page", "pages") + if is_on_journey { ", 1 journey" } else { "" }

  drawn = spread_of(audit, id).first_where(column => column.title == "Pages")?.nodes else []
  expect drawn.filter(node => not node.is_spared).map(node => node.label).sorted()
    == pages.map(page => "Page {page}").sorted()
}

fn Trial.compare_history(self, id: FindingId, finding: Finding) {
  shown = @book.history(id).map(entry => {
    words = match entry.event {
      :claimed(statement) => statement.note
      :retested(retest) => retest.note
    }

    serial = words.to_int() else panic("each has its serial")
    Note { serial, number: Int(entry.number), day: Int(entry.day().day) }
  })

  if finding.other_numbers.is_empty() {
    expect shown == finding.history()
    return
  }

  // Those of one day and one number stay in the order in which they were recorded.
  expect shown.map(note => note.day) == shown.map(note => note.day).sorted()
  expect shown.sorted_by(note => (note.day, note.number))
    == finding.history().sorted_by(note => (note.day, note.number, note.serial))
}

fn Trial.compare_gaps(self) {
  (found, expected) = (gaps(@book.audit), @model.gaps())
  expect found.sum(gap => gap.checks.size) == expected.size
  for gap in found {
    here = expected.filter(it => @place(it.part, it.only_on) == gap.place)
    expect not here.is_empty()
    expect Set.of(gap.checks) == Set.of(here.map(it => @ids_of_checks[it.check]))
    expect Set.of(gap.pages(@book.audit)) == @page_set(here.flat_map(it => it.holds_up))
  }
}

// The plan isn't always the shortest, but with three pages it can't miss.
fn Trial.compare_plan(self) {
  plan = plan_retest(@book)
  var shortest = @model.shortest_plans()
  if @model.last_retested_on is some(page) and shortest.any(pages => pages.has(page)) {
    shortest.retain(pages => pages.has(page))
  }

  visited = Set.of(plan.visits.map(visit => visit.page))
  expect shortest.any(pages => pages.size == plan.visits.size and @page_set(pages) == visited)
  for number, finding in @model.findings {
    id = FindingId(number)
    pages = @page_set(@model.closers_of(number))
    first = plan.visits
      .map(visit => visit.page)
      .filter(page => finding.is_claimed() and pages.has(page))
      .first()
    under =
      plan.visits.flat_map(visit => visit.findings.filter(it => it == id).map(_ => visit.page))
    expect under.size <= 1 and under.first() == first
    expect plan.unplaced.has(id) == (finding.is_claimed() and pages.size == 0)
  }

  expect plan.visits.sum(visit => visit.findings.size) + plan.unplaced.size
    == @model.findings.count((_, finding) => finding.is_claimed())
}

test "a book agrees with the model after every move, and reads back from JSON" (
  starts_tested: Bool,
  starts_faulty: Bool,
  moves: List<Move>,
) {
  set_time_limit(120s)
  var trial = Trial {}

  // Random moves alone would seldom nest anything, leave a page with nothing untested, or have
  // several claimed fixes waiting.
  trial.add([], [0, 1, 2])
  for (holder, held) in [(3, 0), (0, 1), (1, 2), (4, 1), (5, 2)] { trial.toggle(holder, held) }
  trial.route([3, 4])
  if starts_tested {
    for part in 0..6 {
      for check in 0..3 { trial.record(part, check, :passed) }
    }
  }

  if starts_faulty {
    for at, part in [2, 2, 1] {
      trial.log(Finding { part, checks: Set.of([0, at]), only_on: none, title: at })
      trial.claim_fix(at + 1)
    }
  }

  for move in moves {
    trial.play(move)
    trial.compare_verdicts()
    trial.compare_findings()
    trial.compare_gaps()
    trial.compare_plan()
    expect read_book(json.encode(trial.book)) == trial.book
  }

  fresh = preview(trial.book, read_rows(findings_csv(trial.book)))
  expect fresh.changes.is_empty() and fresh.left_out.is_empty()
}

// Random moves alone would seldom fix a fault and then change the sample under it.
test "a fixed fault's pages agree with the model, whatever happens afterwards" (moves: List<Move>) {
  set_time_limit(120s)
  var trial = Trial {}
  trial.add([], [0, 1, 2])
  for (holder, held) in [(3, 0), (0, 1), (1, 2), (4, 1), (5, 1)] { trial.toggle(holder, held) }
  trial.route([4])
  for part in [0, 1] {
    trial.log(Finding { part, checks: Set.of([0, 1]), only_on: none, title: 0 })
  }

  for (page, check) in [(4, 0), (4, 1), (5, 0)] {
    trial.make_exception(page, 1, check, :passed, 0xff)
  }

  for id in [1, 2] { trial.retest(id, 3, true, Set()) }
  for move in moves {
    trial.play(move)
    trial.compare_findings()
    trial.compare_verdicts()
    expect read_book(json.encode(trial.book)) == trial.book
  }
}

// Random moves alone would seldom read a file into a book that has every kind of finding.
test "files of statuses agree with the model, for merged, claimed and fixed faults" (
  sheets: List<Sheet>,
) {
  var trial = Trial {}
  for title in 1..=4 {
    trial.log(Finding { part: 3, checks: Set.of([0]), only_on: none, title })
  }

  trial.merge([0, 1], 3, none)
  trial.claim_fix(3)
  trial.retest(4, 3, true, Set())
  for sheet in sheets {
    trial.read_csv(sheet)
    trial.compare_findings()
    trial.compare_verdicts()
  }
}
