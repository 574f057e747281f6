// A slow, plain model of a book, for histories.tests. It's written from the README, and calls none
// of the book's code.
import ./verdict { Verdict }

// Pages and components are all nodes: 0 to 2 are components, and 3 to 5 are pages. A check is an
// item.
pub fn is_page(node: Int) -> Bool { node >= 3 }

// A claim or a retest. `serial` counts those that came before it in the whole book.
pub data Note { serial: Int, number: Int, day: Int }

pub data Bug {
  node: Int,
  items: Set<Int>,
  only_on: Int?,
  title: Int,
  is_open: Bool = true,
  waiting: Note? = none,
  notes: List<Note> = [],  // The rest of its history.
  other_numbers: Set<Int> = Set(),
  failed_at_closing: List<(Int, Int)> = [],  // Pages and items, as of its latest closing.
}

pub fn Bug.is_claimed(self) -> Bool { @waiting is not none }

pub fn Bug.history(self) -> List<Note> {
  if @waiting is some(note) { @notes + [note] } else { @notes }
}

pub data Model {
  nodes: Set<Int> = Set(),
  items: Set<Int> = Set(),
  links: Set<(Int, Int)> = Set(),
  steps: List<Int> = [],  // There's one journey, or none if this is empty.
  results: Map<(Int, Int), Verdict> = Map(),
  exceptions: Map<(Int, Int, Int), Verdict> = Map(),
  named: Set<((Int, Int, Int), Int)> = Set(),  // An exception, and a bug that it names.
  bugs: Map<Int, Bug> = Map(),
  bugs_logged: Int = 0,
  notes_made: Int = 0,
  today: Int = 1,
  last_retested_on: Int? = none,
}

pub fn Model.pages(self) -> List<Int> { @nodes.keys().filter(is_page) }

pub fn Model.bug_numbered(self, number: Int) -> Int? {
  @bugs.keys().first_where(id => id == number or @bugs[id].other_numbers.has(number))
}

pub fn Model.holds(self, holder: Int, node: Int) -> Bool {
  holder == node or @links.any(link => link.0 == holder and @holds(link.1, node))
}

pub fn Model.has_bug(self, page: Int, item: Int, id: Int) -> Bool {
  bug = @bugs[id]
  if not bug.items.has(item) { return false }
  if bug.only_on is some(only) { return page == only }
  @holds(page, bug.node) and not @named.has(((page, bug.node, item), id))
}

pub fn Model.pages_of(self, id: Int) -> List<Int> {
  @pages().filter(page => @items.any(item => @has_bug(page, item, id)))
}

// The pages and items that the bug is said to fail, or to have failed if it's fixed.
pub fn Model.said_to_fail(self, id: Int) -> List<(Int, Int)> {
  if not @bugs[id].is_open { return @bugs[id].failed_at_closing }
  @pages().flat_map(
    page => @items.keys().filter(item => @has_bug(page, item, id)).map(item => (page, item))
  )
}

// The pages that have the bug, less any with an exception for one of its items, unless that leaves
// none.
pub fn Model.closers_of(self, id: Int) -> List<Int> {
  (bug, pages) = (@bugs[id], @pages_of(id))
  odd = pages.filter(page => bug.items.any(item => @exceptions.has((page, bug.node, item))))
  if odd == pages { pages } else { pages.filter(page => not odd.has(page)) }
}

pub fn Model.is_blocked(self, node: Int, item: Int) -> Bool {
  @bugs.any(
    (_, bug) => bug.is_open and bug.node == node and bug.items.has(item) and bug.only_on is none
  )
}

// An exception goes when its component leaves its page, or its item goes.
pub fn Model.drop_strays(edit self) {
  was = copy self
  @exceptions.retain((spot, _) => was.holds(spot.0, spot.1) and was.items.has(spot.2))
  @named.retain(((spot, _)) => @exceptions.has(spot))
}

pub fn Model.own_verdict(self, node: Int, item: Int) -> Verdict {
  if @is_blocked(node, item) { :failed } else { @results.get((node, item)) else :untested }
}

pub fn Model.part_verdict(self, page: Int, node: Int, item: Int) -> Verdict {
  if @bugs.any((id, bug) => bug.is_open and bug.node == node and @has_bug(page, item, id)) {
    return :failed
  }

  @exceptions.get((page, node, item)) else @results.get((node, item)) else :untested
}

fn worst(verdicts: [Verdict]) -> Verdict {
  [Verdict.failed, :untested, :passed, :not_applicable].first_where(it => verdicts.has(it))
    else :untested
}

pub fn Model.verdict(self, page: Int, item: Int) -> Verdict {
  if @bugs.any((id, bug) => bug.is_open and @has_bug(page, item, id)) { return :failed }

  worst(
    @nodes.keys().filter(node => @holds(page, node)).map(node => @part_verdict(page, node, item))
  )
}

pub fn Model.page_verdict(self, page: Int) -> Verdict {
  verdict = worst(@items.keys().map(item => @verdict(page, item)))
  if verdict == :not_applicable { :passed } else { verdict }
}

pub fn Model.item_verdict(self, item: Int) -> Verdict {
  if @bugs.any((_, bug) => bug.is_open and bug.items.has(item)) { return :failed }
  worst(@pages().map(page => @verdict(page, item)))
}

pub fn Model.journey_verdict(self) -> Verdict { worst(@steps.map(page => @page_verdict(page))) }

// A test that's still to be made, of a node by itself or of its exception on one page.
pub data Hole { node: Int, only_on: Int?, item: Int, holds_up: List<Int> }

pub fn Model.holes(self) -> List<Hole> {
  var holes = List<Hole>()
  for node in @nodes {
    for item in @items {
      pages = @pages().filter(page => @holds(page, node))
      untested = pages.filter(page => @part_verdict(page, node, item) == :untested)
      holds_up = untested.filter(page => not @exceptions.has((page, node, item)))
      if not holds_up.is_empty() { holes.push(Hole { node, only_on: none, item, holds_up }) }

      for page in untested {
        if not holds_up.has(page) {
          holes.push(Hole { node, only_on: page, item, holds_up: [page] })
        }
      }
    }
  }

  holes
}

// All the smallest sets of pages on which every claimed fix that's on a page can be retested.
pub fn Model.shortest_plans(self) -> List<List<Int>> {
  var choices: List<List<Int>> = [[]]
  for page in @pages() { choices = choices + choices.map(chosen => chosen + [page]) }
  plans = choices.filter(chosen => @bugs.all((id, bug) => {
    not bug.is_claimed()
      or @pages_of(id).is_empty()
      or chosen.any(page => @closers_of(id).has(page))
  }))

  plans.filter(plan => plans.all(other => plan.size <= other.size))
}
