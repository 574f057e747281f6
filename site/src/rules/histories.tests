// Runs random histories on a Book and on a plain model of it, and compares what they say.
import json
import time
import ../parts/spread { spread_of }
import ../spreadsheet { findings_csv }
import ../wording { listed, shown_page_names, shown_reach_phrase }
import ./audit { Check, CheckId, Exception, Journey, Outcome, Page, PageId, Spot, Step, Subject }
import ./book { Book, Status, read_book }
import ./client_csv { read_rows }
import ./client_statuses { preview, take_statuses }
import ./finding { Claim, Fault, FindingId, Place }
import ./gaps { gaps }
import ./merge_preview { newly_failing }
import ./model { Bug, Model, Note, is_page }
import ./nesting { Component, ComponentId }
import ./refusal { Refusal }
import ./retest_plan { plan_retest }

type Node = Int where 0 <= it <= 5
type PartNode = Int where 0 <= it <= 2
type PageNode = Int where 3 <= it <= 5
type Item = Int where 0 <= it <= 2
type Items = List<Item> where it.size <= 3
type Title = Int where 0 <= it <= 3
type Picks = List<u8> where it.size <= 3
type Day = Int where 1 <= it <= 3
type Stops = List<PageNode> where it.size <= 3

table Cell | words: Str {
  blank    | ""
  open     | "Open"
  claimed  | "Fix claimed"
  fixed    | "Fixed"
  other    | "In progress"
}

// The rows of a client's file. A u8 picks any number that has been given out, or the next.
type Sheet = List<(u8, Cell)> where it.size <= 6

// A u8 picks one of the findings or exceptions that there are. `names` has a bit for each finding.
type Move =
  | toggle(holder: Node, held: PartNode)
  | remove_node(Node)
  | remove_item(Item)
  | route(Stops)
  | record(Node, Item, Outcome)
  | log(Node, Items, Title, only_on: PageNode?)
  | reword(u8, Title)
  | change_checks(u8, Items, retitle: Title?)
  | merge(Picks, Node, only_on: PageNode?)
  | merge_into_first(Picks)
  | withdraw(u8)
  | excuse(PageNode, PartNode, Item, Outcome, names: u8)
  | excuse_fault(u8, PageNode, item: u8, Outcome, names: u8)
  | remove_exception(u8)
  | set_clock(Day)
  | claim_fix(u8)
  | drop_claim(u8)
  | read_csv(Sheet)
  | retest(u8, PageNode?, is_fixed: Bool, passing: Items)

// The two maps have the id that the book gave to each node and item.
data Trial {
  model: Model = Model {},
  book: Book = Book(),
  node_ids: Map<Int, Int> = Map(),
  item_ids: Map<Int, CheckId> = Map(),
}

fn january(day: Int) -> time.Date { time.Date.of(2027, 1, day) else panic("that's a date") }

fn Trial.new_note(edit self, number: Int) -> Note {
  @model.notes_made += 1
  Note { serial: @model.notes_made, number, day: @model.today }
}

fn Trial.page(self, node: Int) -> PageId { PageId(@node_ids[node]) }
fn Trial.part(self, node: Int) -> ComponentId { ComponentId(@node_ids[node]) }

fn Trial.subject(self, node: Int) -> Subject {
  if is_page(node) { :page(@page(node)) } else { :component(@part(node)) }
}

fn Trial.place(self, node: Int, only_on: Int?) -> Place {
  if only_on is some(page) { return :local(@page(page), @part(node)) }
  if is_page(node) { :page(@page(node)) } else { :shared(@part(node)) }
}

fn Trial.spot(self, page: Int, node: Int, item: Int) -> Spot {
  Spot { page: @page(page), component: @part(node), check: @item_ids[item] }
}

fn Trial.checks(self, items: Set<Int>) -> List<CheckId> { items.map(item => @item_ids[item]) }

fn item_set(items: Items) -> Set<Int> { Set.of(items.map(item => Int(item))) }

fn Trial.pick_bug(self, n: u8) -> Int? { @model.bugs.keys().get(Int(n) % max(@model.bugs.size, 1)) }

// A move that names something that has been removed adds it afresh.
fn Trial.add(edit self, nodes: [Int], items: [Int] = []) {
  for node in nodes {
    if not @model.nodes.add(node) { continue }
    @node_ids[node] = if is_page(node) {
      Int(@book.audit.save_page(none, Page { name: "Page {node}" }))
    } else {
      Int(@book.audit.save_component(none, Component { name: "Part {node}" }))
    }
  }

  for n in items {
    if not @model.items.add(n) { continue }
    @item_ids[n] = @book.audit.save_check(none, Check { code: "Check {n}", title: "It works" })
  }
}

fn Trial.save_parts(edit self, holder: Int, held: [Int]) {
  parts = held.map(node => @part(node))
  if is_page(holder) {
    _ = @book.audit.save_page(@page(holder), Page { name: "Page {holder}", parts })
  } else {
    _ = @book.audit.save_component(@part(holder), Component { name: "Part {holder}", parts })
  }
}

fn Trial.toggle(edit self, holder: Int, held: Int) {
  @add([holder, held])
  var links = copy @model.links
  if not links.add((holder, held)) { links.swap_remove((holder, held)) }
  parts = links.keys().filter(link => link.0 == holder).map(link => link.1)
  if @model.holds(held, holder) {
    expect @save_parts(holder, parts) fails :holds_itself
    return
  }

  @save_parts(holder, parts)
  @model.links = links
  @model.drop_strays()
}

fn Trial.remove_from_book(edit self, node: Int) {
  if is_page(node) {
    @book.audit.remove_page(@page(node))
  } else {
    @book.audit.remove_component(@part(node))
  }
}

fn Trial.remove_node(edit self, node: Int) {
  if @model.steps.has(node) {
    expect @remove_from_book(node) fails :in_journey
  } else if @model.bugs.any((_, bug) => bug.node == node or bug.only_on == node) {
    expect @remove_from_book(node) fails :has_findings
  } else {
    @remove_from_book(node)
    @model.nodes.swap_remove(node)
    @model.links.retain(link => link.0 != node and link.1 != node)
    @model.results.retain((key, _) => key.0 != node)
    @model.drop_strays()
    for _, edit bug in @model.bugs { bug.failed_at_closing.retain(failed => failed.0 != node) }
    if @model.last_retested_on == node { @model.last_retested_on = none }
  }
}

fn Trial.remove_item(edit self, item: Int) {
  if @model.bugs.any((_, bug) => bug.items.has(item)) {
    expect @book.audit.remove_check(@item_ids[item]) fails :has_findings
    return
  }

  @book.audit.remove_check(@item_ids[item])
  @model.items.swap_remove(item)
  @model.results.retain((key, _) => key.1 != item)
  @model.drop_strays()
}

fn Trial.route(edit self, pages: [Int]) {
  @add(pages)
  @model.steps = pages
  id = @book.audit.journeys.keys().first()
  if not pages.is_empty() {
    steps = pages.map(page => Step { page: @page(page) })
    _ = @book.audit.save_journey(id, Journey { name: "Journey", steps })
  } else if id is some(saved) {
    @book.audit.remove_journey(saved)
  }
}

fn Trial.record(edit self, node: Int, item: Int, outcome: Outcome) {
  @add([node], [item])
  if @model.is_blocked(node, item) {
    expect @book.audit.record(@subject(node), @item_ids[item], outcome) fails :needs_retest
    return
  }

  @book.audit.record(@subject(node), @item_ids[item], outcome)
  @model.results[(node, item)] = outcome
}

fn Trial.has_repeat(self, id: Int, bug: Bug) -> Bool {
  @model.bugs.any((other, it) => {
    other != id
      and (it.node, it.only_on, it.title) == (bug.node, bug.only_on, bug.title)
      and it.items.any(item => bug.items.has(item))
  })
}

// Whether the bug would be open for one page and for every page.
fn Trial.has_twin(self, bug: Bug) -> Bool {
  bug.is_open and @model.bugs.any((_, it) => {
    it.is_open
      and (it.node, it.title) == (bug.node, bug.title)
      and it.items.any(item => bug.items.has(item))
      and (it.only_on is none) != (bug.only_on is none)
  })
}

fn Trial.log(edit self, bug: Bug) {
  @add([bug.node, bug.only_on else bug.node], bug.items.keys())
  id = @model.bugs_logged + 1
  (checks, place) = (@checks(bug.items), @place(bug.node, bug.only_on))
  fault = Fault { title: "Fault {bug.title}" }
  if bug.items.is_empty() {
    expect @book.audit.log_finding(checks, place, fault) fails :no_checks
    return
  }

  if @has_repeat(id, bug) {
    expect @book.audit.log_finding(checks, place, fault) fails :makes_repeat
    return
  }

  if @has_twin(bug) {
    expect @book.audit.log_finding(checks, place, fault) fails :makes_twin
    return
  }

  expect @book.audit.log_finding(checks, place, fault) == FindingId(id)
  @model.bugs_logged = id
  @model.bugs[id] = bug
  @erase_under(bug)
}

fn Trial.erase_under(edit self, bug: Bug) {
  if bug.only_on is not none { return }
  for item in bug.items { @model.results.swap_remove((bug.node, item)) }
}

fn Trial.edit_bug(edit self, id: Int, items: Set<Int>, title: Int) {
  @add([], items.keys())
  was = copy @model.bugs[id]
  bug = Bug { ..copy was, items, title }
  refusal: Refusal? = if items.is_empty() {
    :no_checks
  } else if not was.is_open and items != was.items {
    :checks_settled
  } else if @has_repeat(id, bug) {
    :makes_repeat
  } else if @has_twin(bug) {
    :makes_twin
  } else {
    none
  }

  checks = @checks(items)
  @book.audit.edit_finding(FindingId(id), checks, Fault { title: "FAULT {title}" }) catch given {
    expect given == refusal
    return
  }

  expect refusal is none
  @model.bugs[id] = bug
  @erase_under(Bug { ..bug, items: items.difference(was.items) })
  @model.named.retain(((spot, named)) => named != id or items.has(spot.2) == was.items.has(spot.2))
}

fn Trial.merge(edit self, picks: [u8], node: Int, only_on: Int?) {
  @add([node, only_on else node])
  numbers = Set.of(picks.filter_map(n => @pick_bug(n))).keys().sorted()
  (ids, place) = (Set.of(numbers.map(n => FindingId(n))), @place(node, only_on))
  if numbers.size < 2 {
    expect @book.merge(ids, place) fails :too_few
    return
  }

  was = copy @model
  (kept, parts) = (numbers[0], numbers.map(n => was.bugs[n]))
  claims = parts.filter_map(part => part.waiting).sorted_by(note => note.day)
  waiting: Note? = if claims.size == parts.size { claims.last() } else { none }
  bug = Bug {
    node,
    only_on,
    items: Set.of(parts.flat_map(part => part.items.keys())),
    title: parts[0].title,
    waiting,
    notes: parts.flat_map(part => part.history()).filter(note => note != waiting),
    other_numbers: Set.of(numbers[1..] + parts.flat_map(part => part.other_numbers.keys())),
  }

  left_out = numbers
    .flat_map(n => was.pages_of(n))
    .filter(page => if only_on is some(only) { page != only } else { not was.holds(page, node) })
  @model.bugs.retain((n, _) => not numbers.has(n))
  refusal: Refusal? = if parts.any(part => not part.is_open) {
    :merges_fixed
  } else if not left_out.is_empty() {
    :leaves_out
  } else if @has_repeat(kept, bug) or @has_twin(bug) {
    :merges_to_duplicate
  } else {
    none
  }

  @model.bugs = was.bugs
  expect Set.of(@book.audit.left_out(ids, place)) == @page_set(left_out)
  told = newly_failing(@book, ids, place) catch _ { [] }
  merged = @book.merge(ids, place) catch given {
    expect given == refusal
    return
  }

  expect refusal is none and merged == FindingId(kept)
  @model.bugs.retain((n, _) => not numbers[1..].has(n))
  @model.bugs[kept] = bug
  @erase_under(bug)
  @model.named.retain(((_, named)) => not numbers.has(named))
  for ((page, part, item), named) in was.named {
    if numbers.has(named) and part == node and not numbers.any(n => was.has_bug(page, item, n)) {
      @model.named.add(((page, part, item), kept))
    }
  }

  expect told.all(failures => not failures.pages.is_empty())
  for page in was.pages() {
    for item in was.items {
      check = @item_ids[item]
      (before, after) = (was.verdict(page, item), @book.audit.verdict(@page(page), check))
      expect after == before or after == :failed
      expect told.any(it => it.check == check and it.pages.has(@page(page))) == (after != before)
    }
  }
}

// This replaces any exception that's there, along with the faults that it named.
fn Trial.excuse(edit self, page: Int, node: Int, item: Int, outcome: Outcome, names: u8) {
  @add([page, node], [item])
  waives = @model.bugs.keys().filter(id => (names >> (id % 8)) & 1 == 1)
  made = Exception { outcome, reason: "It differs", waives: waives.map(id => FindingId(id)) }
  if not @model.holds(page, node) {
    expect @book.audit.make_exception(@spot(page, node, item), made) fails :gone
    return
  }

  @book.audit.make_exception(@spot(page, node, item), made)
  @model.exceptions[(page, node, item)] = outcome
  @waive(page, node, item, waives)
}

fn Trial.waive(edit self, page: Int, node: Int, item: Int, waives: [Int]) {
  @model.named.retain(((spot, _)) => spot != (page, node, item))
  for id in waives { @model.named.add(((page, node, item), id)) }
}

fn Trial.remove_exception(edit self, n: u8) {
  spots = @model.exceptions.keys()
  (page, node, item) = spots.get(Int(n) % max(spots.size, 1)) else return
  @book.audit.remove_exception(@spot(page, node, item))
  @model.exceptions.swap_remove((page, node, item))
  @waive(page, node, item, [])
}

fn Trial.claim_fix(edit self, id: Int) {
  note = @new_note(id)
  statement = Claim { day: january(note.day), note: "{note.serial}" }
  if not @model.bugs[id].is_open {
    expect @book.claim_fix(FindingId(id), statement) fails :already_fixed
    return
  }

  @book.claim_fix(FindingId(id), statement)
  @model.bugs[id].waiting = note
}

fn Trial.read_csv(edit self, sheet: [(u8, Cell)]) {
  numbers = sheet.map(((n, _)) => Int(n) % (@model.bugs_logged + 1) + 1)
  ids = numbers.map(number => @model.bug_numbered(number))
  said = List.filled_by(sheet.size, at => (ids[at], sheet[at].1))
  was = copy @model
  var text = "Finding,Status,Note", changed = Set<FindingId>(), left_out = List<Int>()
  for at, (_, cell) in sheet {
    note = @new_note(ids[at] else numbers[at])
    text.add("\nF{numbers[at]},{cell.words},{note.serial}")
    id = ids[at] else {
      left_out.push(at + 2)
      continue
    }

    if cell == :blank { continue }
    bug = was.bugs[id]
    is_disputed = said.any(other => other.0 == id and other.1 != :blank and other.1 != cell)
    needs_retest = if cell == :fixed { bug.is_claimed() } else { not bug.is_open }
    if cell == :other or is_disputed or needs_retest {
      left_out.push(at + 2)
    } else if bug.is_open and bug.is_claimed() == (cell == :open) and changed.add(FindingId(id)) {
      @model.bugs[id].waiting = if cell == :open { none } else { note }
    }
  }

  rows = read_rows(text)
  shown = preview(@book, rows)
  expect Set.of(shown.changes.keys()) == changed
  expect shown.left_out.map(it => it.row.line) == left_out
  take_statuses(edit @book, rows, shown, january(@model.today))
  expect preview(@book, rows).changes.is_empty()
}

fn Trial.retest(edit self, id: Int, page: Int?, is_fixed: Bool, passing: Set<Int>) {
  @add([], passing.keys())
  if page is some(node) { @add([node]) }
  bug = copy @model.bugs[id]
  (note, day) = (@new_note(id), january(@model.today))
  tried = page.map(node => @page(node))
  pages = @model.pages_of(id)
  if not (if page is some(node) { pages.has(node) } else { pages.is_empty() }) {
    expect @book.retest(FindingId(id), tried, day, is_fixed) fails :not_there_today
    return
  }

  if is_fixed and bug.is_open and page is some(node) and not @model.closers_of(id).has(node) {
    expect @book.retest(FindingId(id), tried, day, is_fixed) fails :differs_here
    return
  }

  if not is_fixed and not bug.is_open and @has_twin(Bug { ..bug, is_open: true }) {
    expect @book.retest(FindingId(id), tried, day, is_fixed) fails :reopens_duplicate
    return
  }

  @book.retest(
    FindingId(id),
    tried,
    day,
    is_fixed,
    passing: @checks(passing),
    note: "{note.serial}",
  )
  @model.bugs[id] = Bug {
    ..bug,
    is_open: not is_fixed,
    waiting: none,
    notes: bug.history() + [note],
    failed_at_closing: @model.said_to_fail(id),
  }

  @model.last_retested_on = page
  if bug.only_on is none and bug.is_open == is_fixed {
    for item in bug.items {
      is_pass = passing.has(item) and not @model.is_blocked(bug.node, item)
      @model.results[(bug.node, item)] = if is_pass { :passed } else { :untested }
    }
  }
}

fn Trial.play(edit self, move: Move) {
  match move {
    :toggle(holder, held) => @toggle(holder, held)
    :remove_node(node) => @remove_node(node)
    :remove_item(item) => @remove_item(item)
    :route(pages) => @route(pages.map(page => Int(page)))
    :record(node, item, outcome) => @record(node, item, outcome)
    :log(node, items, title, only_on) => @log(Bug {
      node,
      items: item_set(items),
      title,
      only_on: if is_page(node) { none } else { only_on },
    })
    :reword(n, title) => {
      id = @pick_bug(n) else return
      @edit_bug(id, copy @model.bugs[id].items, title)
    }
    :change_checks(n, items, retitle) => {
      id = @pick_bug(n) else return
      @edit_bug(id, item_set(items), retitle.map(it => Int(it)) else @model.bugs[id].title)
    }
    :merge(picks, node, only_on) => @merge(picks, node, if is_page(node) { none } else { only_on })
    :merge_into_first(picks) => {
      bug = copy @model.bugs[@pick_bug(picks.first() else return) else return]
      @merge(picks, bug.node, bug.only_on)
    }
    :withdraw(n) => {
      id = @pick_bug(n) else return
      @book.withdraw_finding(FindingId(id))
      @model.bugs.retain((other, _) => other != id)
    }
    :excuse(page, node, item, outcome, names) => @excuse(page, node, item, outcome, names)
    :excuse_fault(n, page, at, outcome, names) => {
      bug = copy @model.bugs[@pick_bug(n) else return]
      item = bug.items.keys()[Int(at) % bug.items.size]
      if not is_page(bug.node) { @excuse(page, bug.node, item, outcome, names) }
    }
    :remove_exception(n) => @remove_exception(n)
    :set_clock(day) => @model.today = day
    :claim_fix(n) => @claim_fix(@pick_bug(n) else return)
    :drop_claim(n) => {
      id = @pick_bug(n) else return
      @book.drop_claim(FindingId(id))
      @model.bugs[id].waiting = none
    }
    :read_csv(sheet) => @read_csv(sheet)
    :retest(n, page, is_fixed, passing) =>
      @retest(@pick_bug(n) else return, page, is_fixed, item_set(passing))
  }
}

fn Trial.compare_verdicts(self) {
  (model, audit) = (@model, @book.audit)
  expect audit.pages.size + audit.components.size == model.nodes.size
  expect audit.exceptions.values().sum(exception => exception.waives.size) == model.named.size
  expect model.named.all(
    ((spot, id)) => audit.is_waived(FindingId(id), @spot(spot.0, spot.1, spot.2))
  )
  expect audit.checks.size == model.items.size and audit.exceptions.size == model.exceptions.size
  for item in model.items {
    check = @item_ids[item]
    expect audit.check_verdict(check) == model.item_verdict(item)
    for node in model.nodes {
      expect audit.own_verdict(@subject(node), check) == model.own_verdict(node, item)
      if is_page(node) {
        expect audit.verdict(@page(node), check) == model.verdict(node, item)
        continue
      }

      for page in model.pages().filter(page => model.holds(page, node)) {
        expect audit.spot_verdict(@spot(page, node, item)) == model.part_verdict(page, node, item)
      }
    }
  }

  for page in model.pages() {
    expect audit.page_verdict(@page(page)) == model.page_verdict(page)
  }

  for _, journey in audit.journeys {
    expect audit.journey_verdict(journey) == model.journey_verdict()
  }
}

fn Trial.page_set(self, pages: [Int]) -> Set<PageId> { Set.of(pages.map(page => @page(page))) }

fn Trial.compare_findings(self) {
  open = @model.bugs.keys().filter(id => @model.bugs[id].is_open)
  expect @book.audit.findings.keys().map(id => Int(id)) == @model.bugs.keys()
  expect @book.audit.open_findings().map(id => Int(id)) == open
  for number in 1..=@model.bugs_logged {
    now = @model.bug_numbered(number)
    expect @book.audit.finding_numbered(FindingId(number)) == now.map(n => FindingId(n))
  }

  for number, bug in @model.bugs {
    id = FindingId(number)
    pages = @model.pages_of(number)
    expect @book.audit.findings[id].checks == Set.of(@checks(bug.items))
    expect @book.audit.pages_today(id)
      == pages.map(page => @page(page)).sorted_by(page => Int(page))
    status: Status = if bug.is_claimed() { :claimed } else if bug.is_open { :open } else { :fixed }
    expect @book.status(id) == status
    expect @book.claims.get(id)?.note == bug.waiting.map(note => "{note.serial}")
    @compare_history(id, bug)
    @compare_shown_pages(id, bug)
  }
}

// What the screens and the CSV say of a fault's pages and journeys.
fn Trial.compare_shown_pages(self, id: FindingId, bug: Bug) {
  (audit, failed) = (@book.audit, @model.said_to_fail(Int(id)))
  pages = Set.of(failed.map(it => it.0)).keys().sorted_by(page => Int(@page(page)))
  expect shown_page_names(audit, id) == pages.map(page => {
    codes = failed.filter(it => it.0 == page).map(it => "Check {it.1}").sorted()
    if codes.size == bug.items.size { "Page {page}" } else { "Page {page} ({listed(codes)} only)" }
  })

  is_on_journey = @model.steps.any(page => pages.has(page))
  expect audit.shown_journeys(id).is_empty() == not is_on_journey
  expect shown_reach_phrase(audit, id)
    == pages.size.with_noun("page", "pages") + if is_on_journey { ", 1 journey" } else { "" }

  drawn = spread_of(audit, id).first_where(column => column.title == "Pages")?.nodes else []
  expect drawn.filter(node => not node.is_spared).map(node => node.label).sorted()
    == pages.map(page => "Page {page}").sorted()
}

fn Trial.compare_history(self, id: FindingId, bug: Bug) {
  shown = @book.history(id).map(entry => {
    words = match entry.event {
      :claimed(statement) => statement.note
      :retested(retest) => retest.note
    }

    serial = words.to_int() else panic("each has its serial")
    Note { serial, number: Int(entry.number), day: Int(entry.day().day) }
  })

  if bug.other_numbers.is_empty() {
    expect shown == bug.history()
    return
  }

  // Those of one day and one number stay in the order in which they were recorded.
  expect shown.map(note => note.day) == shown.map(note => note.day).sorted()
  expect shown.sorted_by(note => (note.day, note.number))
    == bug.history().sorted_by(note => (note.day, note.number, note.serial))
}

fn Trial.compare_gaps(self) {
  (found, holes) = (gaps(@book.audit), @model.holes())
  expect found.sum(gap => gap.checks.size) == holes.size
  for gap in found {
    here = holes.filter(hole => @place(hole.node, hole.only_on) == gap.place)
    expect not here.is_empty()
    expect Set.of(gap.checks) == Set.of(here.map(hole => @item_ids[hole.item]))
    expect Set.of(gap.pages(@book.audit)) == @page_set(here.flat_map(hole => hole.holds_up))
  }
}

// The plan isn't always the shortest, but with three pages it can't miss.
fn Trial.compare_plan(self) {
  plan = plan_retest(@book)
  var shortest = @model.shortest_plans()
  if @model.last_retested_on is some(page) and shortest.any(pages => pages.has(page)) {
    shortest.retain(pages => pages.has(page))
  }

  visited = Set.of(plan.visits.map(visit => visit.page))
  expect shortest.any(pages => pages.size == plan.visits.size and @page_set(pages) == visited)
  for number, bug in @model.bugs {
    id = FindingId(number)
    pages = @page_set(@model.closers_of(number))
    first = plan.visits
      .map(visit => visit.page)
      .filter(page => bug.is_claimed() and pages.has(page))
      .first()
    under =
      plan.visits.flat_map(visit => visit.findings.filter(it => it == id).map(_ => visit.page))
    expect under.size <= 1 and under.first() == first
    expect plan.unplaced.has(id) == (bug.is_claimed() and pages.size == 0)
  }

  expect plan.visits.sum(visit => visit.findings.size) + plan.unplaced.size
    == @model.bugs.count((_, bug) => bug.is_claimed())
}

test "a book agrees with the model after every move, and reads back from JSON" (
  starts_tested: Bool,
  starts_faulty: Bool,
  moves: List<Move>,
) {
  set_time_limit(120s)
  var trial = Trial {}

  // Random moves alone would seldom nest anything, leave a page with nothing untested, or have
  // several claimed fixes waiting.
  trial.add([], [0, 1, 2])
  for (holder, held) in [(3, 0), (0, 1), (1, 2), (4, 1), (5, 2)] { trial.toggle(holder, held) }
  trial.route([3, 4])
  if starts_tested {
    for node in 0..6 {
      for item in 0..3 { trial.record(node, item, :passed) }
    }
  }

  if starts_faulty {
    for at, node in [2, 2, 1] {
      trial.log(Bug { node, items: Set.of([0, at]), only_on: none, title: at })
      trial.claim_fix(at + 1)
    }
  }

  for move in moves {
    trial.play(move)
    trial.compare_verdicts()
    trial.compare_findings()
    trial.compare_gaps()
    trial.compare_plan()
    expect read_book(json.encode(trial.book)) == trial.book
  }

  fresh = preview(trial.book, read_rows(findings_csv(trial.book)))
  expect fresh.changes.is_empty() and fresh.left_out.is_empty()
}

// Random moves alone would seldom fix a fault and then change the sample under it.
test "a fixed fault's pages agree with the model, whatever happens afterwards" (moves: List<Move>) {
  set_time_limit(120s)
  var trial = Trial {}
  trial.add([], [0, 1, 2])
  for (holder, held) in [(3, 0), (0, 1), (1, 2), (4, 1), (5, 1)] { trial.toggle(holder, held) }
  trial.route([4])
  for node in [0, 1] {
    trial.log(Bug { node, items: Set.of([0, 1]), only_on: none, title: 0 })
  }

  for (page, item) in [(4, 0), (4, 1), (5, 0)] { trial.excuse(page, 1, item, :passed, 0xff) }
  for id in [1, 2] { trial.retest(id, 3, true, Set()) }
  for move in moves {
    trial.play(move)
    trial.compare_findings()
    trial.compare_verdicts()
    expect read_book(json.encode(trial.book)) == trial.book
  }
}

// Random moves alone would seldom read a file into a book that has every kind of finding.
test "files of statuses agree with the model, for merged, claimed and fixed faults" (
  sheets: List<Sheet>,
) {
  var trial = Trial {}
  for title in 1..=4 {
    trial.log(Bug { node: 3, items: Set.of([0]), only_on: none, title })
  }

  trial.merge([0, 1], 3, none)
  trial.claim_fix(3)
  trial.retest(4, 3, true, Set())
  for sheet in sheets {
    trial.read_csv(sheet)
    trial.compare_findings()
    trial.compare_verdicts()
  }
}
