// A slow, plain model of a book, for histories.tests. It's written from the README, and calls none
// of the book's code.
import ./verdict { Verdict }

// A part is a number. 0 to 2 are components, and 3 to 5 are pages, with their own content.
pub fn is_page(part: Int) -> Bool { part >= 3 }

// A claim or a retest. `serial` counts those that came before it in the whole book.
pub data Note { serial: Int, number: Int, day: Int }

pub data Finding {
  part: Int,
  checks: Set<Int>,
  only_on: Int?,
  title: Int,
  is_open: Bool = true,
  waiting: Note? = none,
  notes: List<Note> = [],  // The rest of its history.
  other_numbers: Set<Int> = Set(),
  failed_at_closing: List<(Int, Int)> = [],  // Pages and checks, as of its latest closing.
}

pub fn Finding.is_claimed(self) -> Bool { @waiting is not none }

pub fn Finding.history(self) -> List<Note> {
  if @waiting is some(note) { @notes + [note] } else { @notes }
}

pub data Model {
  parts: Set<Int> = Set(),
  checks: Set<Int> = Set(),
  links: Set<(Int, Int)> = Set(),
  steps: List<Int> = [],  // There's one journey, or none if this is empty.
  results: Map<(Int, Int), Verdict> = Map(),
  exceptions: Map<(Int, Int, Int), Verdict> = Map(),
  named: Set<((Int, Int, Int), Int)> = Set(),  // An exception, and a finding that it names.
  findings: Map<Int, Finding> = Map(),
  findings_logged: Int = 0,
  notes_made: Int = 0,
  today: Int = 1,
  last_retested_on: Int? = none,
}

pub fn Model.pages(self) -> List<Int> { @parts.keys().filter(is_page) }

pub fn Model.finding_numbered(self, number: Int) -> Int? {
  @findings.keys().first_where(id => id == number or @findings[id].other_numbers.has(number))
}

pub fn Model.holds(self, holder: Int, part: Int) -> Bool {
  holder == part or @links.any(link => link.0 == holder and @holds(link.1, part))
}

pub fn Model.reaches(self, page: Int, check: Int, id: Int) -> Bool {
  finding = @findings[id]
  if not finding.checks.has(check) { return false }
  if finding.only_on is some(only) { return page == only }
  @holds(page, finding.part) and not @named.has(((page, finding.part, check), id))
}

pub fn Model.pages_of(self, id: Int) -> List<Int> {
  @pages().filter(page => @checks.any(check => @reaches(page, check, id)))
}

// The pages and checks that the finding is said to fail, or to have failed if it's fixed.
pub fn Model.said_to_fail(self, id: Int) -> List<(Int, Int)> {
  if not @findings[id].is_open { return @findings[id].failed_at_closing }
  @pages().flat_map(
    page => @checks.keys().filter(check => @reaches(page, check, id)).map(check => (page, check))
  )
}

// The pages that have the finding, less any with an exception for one of its checks, unless that leaves
// none.
pub fn Model.closers_of(self, id: Int) -> List<Int> {
  (finding, pages) = (@findings[id], @pages_of(id))
  odd = pages.filter(page => finding.checks.any(check => @exceptions.has((page, finding.part, check))))
  if odd == pages { pages } else { pages.filter(page => not odd.has(page)) }
}

pub fn Model.is_blocked(self, part: Int, check: Int) -> Bool {
  @findings.any(
    (_, finding) => finding.is_open and finding.part == part and finding.checks.has(check) and finding.only_on is none
  )
}

// An exception goes when its component leaves its page, or its check goes.
pub fn Model.drop_strays(edit self) {
  was = copy self
  @exceptions.retain((spot, _) => was.holds(spot.0, spot.1) and was.checks.has(spot.2))
  @named.retain(((spot, _)) => @exceptions.has(spot))
}

pub fn Model.own_verdict(self, part: Int, check: Int) -> Verdict {
  if @is_blocked(part, check) { :failed } else { @results.get((part, check)) else :untested }
}

pub fn Model.part_verdict(self, page: Int, part: Int, check: Int) -> Verdict {
  if @findings.any((id, finding) => finding.is_open and finding.part == part and @reaches(page, check, id)) {
    return :failed
  }

  @exceptions.get((page, part, check)) else @results.get((part, check)) else :untested
}

fn worst(verdicts: [Verdict]) -> Verdict {
  [Verdict.failed, :untested, :passed, :not_applicable].first_where(it => verdicts.has(it))
    else :untested
}

pub fn Model.verdict(self, page: Int, check: Int) -> Verdict {
  if @findings.any((id, finding) => finding.is_open and @reaches(page, check, id)) { return :failed }

  worst(
    @parts.keys().filter(part => @holds(page, part)).map(part => @part_verdict(page, part, check))
  )
}

pub fn Model.page_verdict(self, page: Int) -> Verdict {
  verdict = worst(@checks.keys().map(check => @verdict(page, check)))
  if verdict == :not_applicable { :passed } else { verdict }
}

pub fn Model.check_verdict(self, check: Int) -> Verdict {
  if @findings.any((_, finding) => finding.is_open and finding.checks.has(check)) { return :failed }
  worst(@pages().map(page => @verdict(page, check)))
}

pub fn Model.journey_verdict(self) -> Verdict { worst(@steps.map(page => @page_verdict(page))) }

// A test that's still to be made, of a part by itself or of its exception on one page.
pub data Gap { part: Int, only_on: Int?, check: Int, holds_up: List<Int> }

pub fn Model.gaps(self) -> List<Gap> {
  var gaps = List<Gap>()
  for part in @parts {
    for check in @checks {
      pages = @pages().filter(page => @holds(page, part))
      untested = pages.filter(page => @part_verdict(page, part, check) == :untested)
      holds_up = untested.filter(page => not @exceptions.has((page, part, check)))
      if not holds_up.is_empty() { gaps.push(Gap { part, only_on: none, check, holds_up }) }

      for page in untested {
        if not holds_up.has(page) {
          gaps.push(Gap { part, only_on: page, check, holds_up: [page] })
        }
      }
    }
  }

  gaps
}

// All the smallest sets of pages on which every claimed fix that's on a page can be retested.
pub fn Model.shortest_plans(self) -> List<List<Int>> {
  var choices: List<List<Int>> = [[]]
  for page in @pages() { choices = choices + choices.map(chosen => chosen + [page]) }
  plans = choices.filter(chosen => @findings.all((id, finding) => {
    not finding.is_claimed()
      or @pages_of(id).is_empty()
      or chosen.any(page => @closers_of(id).has(page))
  }))

  plans.filter(plan => plans.all(other => plan.size <= other.size))
}
