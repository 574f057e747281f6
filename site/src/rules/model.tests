// Runs random histories on a Book and on a slow, plain model of it, and compares what they say.
import json
import time
import ./audit { Check, CheckId, Exception, Journey, Outcome, Page, PageId, Spot, Step }
import ./book { Book }
import ./finding { Claim, Fault, FindingId, Place }
import ./gaps { gaps }
import ./nesting { Component, ComponentId }
import ./verdict { Verdict }

// In the model, pages and components are all nodes: 0 to 2 are components, and 3 and 4 are pages.
type Node = Int where 0 <= it <= 4
type PartNode = Int where 0 <= it <= 2
type PageNode = Int where 3 <= it <= 4
type Item = Int where 0 <= it <= 1

type Move =
  | toggle(holder: Node, held: PartNode)
  | record(Node, Item, Outcome)
  | log(Node, Item, only_on: PageNode?)
  | excuse(PageNode, PartNode, Item, Outcome)
  | claim_fix(u8)
  | retest(u8, PageNode, is_fixed: Bool)

data Bug { node: Int, item: Int, only_on: Int?, waived_on: Set<Int> = Set(), is_open: Bool = true }

data Model {
  links: Set<(Int, Int)> = Set(),
  results: Map<(Int, Int), Verdict> = Map(),
  exceptions: Map<(Int, Int, Int), Verdict> = Map(),
  bugs: List<Bug> = [],
}

fn Model.holds(self, holder: Int, node: Int) -> Bool {
  holder == node or @links.any(link => link.0 == holder and @holds(link.1, node))
}

fn Model.has_bug(self, page: Int, bug: Bug) -> Bool {
  if bug.only_on is some(only) { return page == only }
  @holds(page, bug.node) and not bug.waived_on.has(page)
}

fn Model.is_blocked(self, node: Int, item: Int) -> Bool {
  @bugs.any(bug => bug.is_open and bug.node == node and bug.item == item and bug.only_on is none)
}

fn Model.verdict(self, page: Int, item: Int) -> Verdict {
  if @bugs.any(bug => bug.is_open and bug.item == item and @has_bug(page, bug)) { return :failed }
  var verdict = Verdict.not_applicable
  for node in 0..5 {
    if not @holds(page, node) { continue }
    seen = @exceptions.get((page, node, item)) else @results.get((node, item)) else :untested
    if seen == :untested { return :untested }
    if seen == :passed { verdict = :passed }
  }

  verdict
}

// The book gives out ids from 1, in the order in which `new_book` adds things.
fn part_id(node: Int) -> ComponentId { ComponentId(node + 1) }
fn page_id(node: Int) -> PageId { PageId(node + 1) }
fn check_id(item: Int) -> CheckId { CheckId(item + 6) }

fn new_book() -> Book {
  var book = Book()
  _ = book.audit.save_component(none, Component { name: "0" })
  _ = book.audit.save_component(none, Component { name: "1" })
  _ = book.audit.save_component(none, Component { name: "2" })
  _ = book.audit.save_page(none, Page { name: "3" })
  _ = book.audit.save_page(none, Page { name: "4" })
  _ = book.audit.save_check(none, Check { code: "0", title: "First" })
  _ = book.audit.save_check(none, Check { code: "1", title: "Second" })
  book
}

const day = time.Date.of(2027, 1, 4) else panic("that's a date")

fn toggle(edit model: Model, edit book: Book, holder: Int, held: Int) {
  if model.holds(held, holder) { return }
  if not model.links.add((holder, held)) { model.links.swap_remove((holder, held)) }
  was = copy model
  model.exceptions.retain((spot, _) => was.holds(spot.0, spot.1))
  for edit bug in model.bugs { bug.waived_on.retain(page => was.holds(page, bug.node)) }

  parts = model.links.keys().filter(link => link.0 == holder).map(link => part_id(link.1))
  if holder < 3 {
    changed = Component { ..book.audit.components[part_id(holder)], parts }
    _ = book.audit.save_component(part_id(holder), changed)
  } else {
    _ = book.audit.save_page(page_id(holder), Page { ..book.audit.pages[page_id(holder)], parts })
  }
}

fn log(edit model: Model, edit book: Book, node: Int, item: Int, only_on: Int?) {
  model.bugs.push(Bug { node, item, only_on })
  if only_on is none { model.results.swap_remove((node, item)) }
  place: Place = match only_on {
    some(page) => :local(page_id(page), part_id(node))
    none => if node < 3 { :shared(part_id(node)) } else { :page(page_id(node)) }
  }

  _ = book.audit.log_finding(check_id(item), place, Fault { title: "Fault {model.bugs.size}" })
}

fn excuse(edit model: Model, edit book: Book, page: Int, node: Int, item: Int, outcome: Outcome) {
  if not model.holds(page, node) { return }
  model.exceptions[(page, node, item)] = outcome
  var waives = List<FindingId>()
  for at, edit bug in model.bugs {
    if bug.node != node or bug.item != item { continue }
    bug.waived_on.add(page)
    waives.push(FindingId(at + 1))
  }

  spot = Spot { page: page_id(page), component: part_id(node), check: check_id(item) }
  book.audit.make_exception(spot, Exception { outcome, reason: "It differs", waives })
}

fn retest(edit model: Model, edit book: Book, at: Int, page: Int, is_fixed: Bool) {
  bug = copy (model.bugs.get(at) else return)
  if not model.has_bug(page, bug) {
    expect book.retest(FindingId(at + 1), page_id(page), day, is_fixed) fails :not_a_location
    return
  }

  book.retest(FindingId(at + 1), page_id(page), day, is_fixed)
  model.bugs[at].is_open = not is_fixed
  if bug.only_on is none {
    is_blocked = model.is_blocked(bug.node, bug.item)
    model.results[(bug.node, bug.item)] = if is_blocked { :untested } else { :passed }
  }
}

fn play(edit model: Model, edit book: Book, move: Move) {
  match move {
    :toggle(holder, held) => toggle(edit model, edit book, holder, held)
    :record(node, item, outcome) if not model.is_blocked(node, item) => {
      model.results[(node, item)] = outcome
      subject: audit.Subject = if node < 3 {
        :component(part_id(node))
      } else {
        :page(page_id(node))
      }

      book.audit.record(subject, check_id(item), outcome)
    }
    :record(_, _, _) => {}
    :log(node, item, only_on) =>
      log(edit model, edit book, node, item, if node < 3 { only_on } else { none })
    :excuse(page, node, item, outcome) => excuse(edit model, edit book, page, node, item, outcome)
    :claim_fix(n) => if model.bugs.get(n % 3)?.is_open == true {
      book.claim_fix(FindingId(n % 3 + 1), Claim { day })
    }
    :retest(n, page, is_fixed) => retest(edit model, edit book, n % 3, page, is_fixed)
  }
}

fn compare(model: Model, book: Book) {
  listed = gaps(book.audit)
  for item in 0..2 {
    verdicts = [3, 4].map(page => model.verdict(page, item))
    expect [3, 4].map(page => book.audit.verdict(page_id(page), check_id(item))) == verdicts
    has_gap = listed.any(gap => gap.checks.has(check_id(item)))
    if verdicts.has(:untested) { expect has_gap }
    if verdicts.all(verdict => verdict.is_clear()) { expect not has_gap }
  }

  for at, bug in model.bugs {
    pages = [3, 4].filter(page => model.has_bug(page, bug)).map(page_id)
    expect book.audit.locations(FindingId(at + 1)) == pages
  }

  has_passed = [3, 4].all(page => [0, 1].all(item => model.verdict(page, item).is_clear()))
  journey = Journey { name: "Both", steps: [3, 4].map(page => Step { page: page_id(page) }) }
  expect (book.audit.journey_verdict(journey) == :passed) == has_passed
  expect book.audit.open_findings().size == model.bugs.count(bug => bug.is_open)
}

test "a book agrees with the model after every move, and reads back from JSON" (
  starts_tested: Bool,
  moves: List<Move>,
) {
  var model = Model {}, book = new_book()

  // Random moves alone would seldom nest anything, or leave a page with nothing untested.
  for (holder, held) in [(3, 0), (0, 1), (1, 2), (4, 1)] {
    toggle(edit model, edit book, holder, held)
  }

  if starts_tested {
    for node in 0..5 {
      for item in 0..2 { play(edit model, edit book, :record(node, item, :passed)) }
    }
  }

  for move in moves {
    play(edit model, edit book, move)
    compare(model, book)
  }

  expect json.decode<Book>(json.encode(book)) == book
}
