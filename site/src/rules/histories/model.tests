// A slow, plain model of a book. It's written from README.md, and calls none of the book's code.
//
// Its questions come first, and then its changes. A change that can be refused returns the refusal
// that the book should give, and then changes nothing.
import ../refusal { Refusal }
import ../verdict { Verdict }

// A part is a number. 0 to 2 are components, and 3 to 5 are pages, with their own content.
pub fn is_page(part: Int) -> Bool { part >= 3 }

// A claim or a retest. `serial` counts those that came before it in the whole book.
pub data Entry { serial: Int, number: Int, day: Int }

pub data Finding {
  part: Int,
  checks: Set<Int>,
  only_on: Int?,
  title: Int,
  is_open: Bool = true,
  waiting: Entry? = none,
  past: List<Entry> = [],  // The rest of its history.
  other_numbers: Set<Int> = Set(),
  failed_at_closing: List<(Int, Int)> = [],  // Pages and checks, as of its latest closing.
}

pub fn Finding.is_claimed(self) -> Bool { @waiting is not none }

pub fn Finding.history(self) -> List<Entry> {
  if @waiting is some(entry) { @past + [entry] } else { @past }
}

pub data Model {
  parts: Set<Int> = Set(),
  checks: Set<Int> = Set(),
  links: Set<(Int, Int)> = Set(),
  steps: List<Int> = [],  // There's one journey, or none if this is empty.
  results: Map<(Int, Int), Verdict> = Map(),
  exceptions: Map<(Int, Int, Int), Verdict> = Map(),
  named: Set<((Int, Int, Int), Int)> = Set(),  // An exception, and a finding that it names.
  findings: Map<Int, Finding> = Map(),
  findings_logged: Int = 0,
  today: Int = 1,
  last_retested_on: Int? = none,
}

pub fn Model.pages(self) -> List<Int> { @parts.keys().filter(is_page) }

pub fn Model.finding_numbered(self, number: Int) -> Int? {
  @findings.keys().first_where(id => id == number or @findings[id].other_numbers.has(number))
}

pub fn Model.held_by(self, holder: Int) -> List<Int> {
  @links.keys().filter(link => link.0 == holder).map(link => link.1)
}

pub fn Model.holds(self, holder: Int, part: Int) -> Bool {
  holder == part or @links.any(link => link.0 == holder and @holds(link.1, part))
}

pub fn Model.reaches(self, page: Int, check: Int, id: Int) -> Bool {
  finding = @findings[id]
  if not finding.checks.has(check) { return false }
  if finding.only_on is some(only) { return page == only }
  @holds(page, finding.part) and not @named.has(((page, finding.part, check), id))
}

pub fn Model.pages_of(self, id: Int) -> List<Int> {
  @pages().filter(page => @checks.any(check => @reaches(page, check, id)))
}

// The pages and checks that the finding is said to fail, or to have failed if it's fixed.
pub fn Model.said_to_fail(self, id: Int) -> List<(Int, Int)> {
  if not @findings[id].is_open { return @findings[id].failed_at_closing }
  @pages().flat_map(
    page => @checks.keys().filter(check => @reaches(page, check, id)).map(check => (page, check))
  )
}

// The pages that have the finding, less any with an exception for one of its checks, unless that
// leaves none.
pub fn Model.closers_of(self, id: Int) -> List<Int> {
  (finding, pages) = (@findings[id], @pages_of(id))
  odd = pages.filter(
    page => finding.checks.any(check => @exceptions.has((page, finding.part, check)))
  )
  if odd == pages { pages } else { pages.filter(page => not odd.has(page)) }
}

pub fn Model.has_own_fault(self, part: Int, check: Int) -> Bool {
  @findings.any(
    (_, finding) => finding.is_open
      and finding.part == part
      and finding.checks.has(check)
      and finding.only_on is none
  )
}

pub fn Model.own_verdict(self, part: Int, check: Int) -> Verdict {
  if @has_own_fault(part, check) { :failed } else { @results.get((part, check)) else :untested }
}

pub fn Model.part_verdict(self, page: Int, part: Int, check: Int) -> Verdict {
  if @findings.any(
    (id, finding) => finding.is_open and finding.part == part and @reaches(page, check, id)
  ) {
    return :failed
  }

  @exceptions.get((page, part, check)) else @results.get((part, check)) else :untested
}

fn worst(verdicts: [Verdict]) -> Verdict {
  [Verdict.failed, :untested, :passed, :not_applicable].first_where(it => verdicts.has(it))
    else :untested
}

pub fn Model.verdict(self, page: Int, check: Int) -> Verdict {
  if @findings.any((id, finding) => finding.is_open and @reaches(page, check, id)) {
    return :failed
  }

  worst(
    @parts.keys().filter(part => @holds(page, part)).map(part => @part_verdict(page, part, check))
  )
}

pub fn Model.page_verdict(self, page: Int) -> Verdict {
  verdict = worst(@checks.keys().map(check => @verdict(page, check)))
  if verdict == :not_applicable { :passed } else { verdict }
}

pub fn Model.check_verdict(self, check: Int) -> Verdict {
  if @findings.any((_, finding) => finding.is_open and finding.checks.has(check)) { return :failed }
  worst(@pages().map(page => @verdict(page, check)))
}

pub fn Model.journey_verdict(self) -> Verdict { worst(@steps.map(page => @page_verdict(page))) }

// An untested area: a test that's still to be made, of a part by itself or of its exception on one
// page.
pub data Gap { part: Int, only_on: Int?, check: Int, holds_up: List<Int> }

pub fn Model.gaps(self) -> List<Gap> {
  var gaps = List<Gap>()
  for part in @parts {
    for check in @checks {
      pages = @pages().filter(page => @holds(page, part))
      untested = pages.filter(page => @part_verdict(page, part, check) == :untested)
      holds_up = untested.filter(page => not @exceptions.has((page, part, check)))
      if not holds_up.is_empty() { gaps.push(Gap { part, only_on: none, check, holds_up }) }

      for page in untested {
        if not holds_up.has(page) {
          gaps.push(Gap { part, only_on: page, check, holds_up: [page] })
        }
      }
    }
  }

  gaps
}

// All the smallest sets of pages on which every claimed fix that's on a page can be retested.
pub fn Model.shortest_plans(self) -> List<List<Int>> {
  var choices: List<List<Int>> = [[]]
  for page in @pages() { choices = choices + choices.map(chosen => chosen + [page]) }
  plans = choices.filter(chosen => @findings.all((id, finding) => {
    not finding.is_claimed()
      or @pages_of(id).is_empty()
      or chosen.any(page => @closers_of(id).has(page))
  }))

  plans.filter(plan => plans.all(other => plan.size <= other.size))
}

// An exception goes when its component leaves its page, or its check goes.
fn Model.drop_strays(edit self) {
  was = copy self
  @exceptions.retain((spot, _) => was.holds(spot.0, spot.1) and was.checks.has(spot.2))
  @named.retain(((spot, _)) => @exceptions.has(spot))
}

pub fn Model.set_parts(edit self, holder: Int, held: [Int]) -> Refusal? {
  if held.any(part => @holds(part, holder)) { return :holds_itself }
  @links.retain(link => link.0 != holder)
  for part in held { @links.add((holder, part)) }
  @drop_strays()
  none
}

pub fn Model.remove_part(edit self, part: Int) -> Refusal? {
  if @steps.has(part) { return :in_journey }
  if @findings.any((_, it) => it.part == part or it.only_on == part) { return :has_findings }
  @parts.swap_remove(part)
  @links.retain(link => link.0 != part and link.1 != part)
  @results.retain((key, _) => key.0 != part)
  @drop_strays()
  for _, edit finding in @findings { finding.failed_at_closing.retain(failed => failed.0 != part) }
  if @last_retested_on == part { @last_retested_on = none }
  none
}

pub fn Model.remove_check(edit self, check: Int) -> Refusal? {
  if @findings.any((_, finding) => finding.checks.has(check)) { return :has_findings }
  @checks.swap_remove(check)
  @results.retain((key, _) => key.1 != check)
  @drop_strays()
  none
}

pub fn Model.record(edit self, part: Int, check: Int, outcome: Verdict) -> Refusal? {
  if @has_own_fault(part, check) { return :needs_retest }
  @results[(part, check)] = outcome
  none
}

// This replaces any exception that's there, along with the findings that it named.
pub fn Model.make_exception(
  edit self,
  spot: (Int, Int, Int),
  outcome: Verdict,
  names: [Int],
) -> Refusal? {
  if not @holds(spot.0, spot.1) { return :gone }
  @exceptions[spot] = outcome
  @named.retain(((other, _)) => other != spot)
  for id in names { @named.add((spot, id)) }
  none
}

pub fn Model.remove_exception(edit self, spot: (Int, Int, Int)) {
  @exceptions.swap_remove(spot)
  @named.retain(((other, _)) => other != spot)
}

// Whether any finding but those that are `replaced` says the same of the same place.
fn Model.has_repeat(self, finding: Finding, replaced: [Int] = []) -> Bool {
  @findings.any((id, it) => {
    not replaced.has(id)
      and (it.part, it.only_on, it.title) == (finding.part, finding.only_on, finding.title)
      and it.checks.any(check => finding.checks.has(check))
  })
}

// Whether the fault would be open for one page and for every page.
fn Model.has_twin(self, finding: Finding, replaced: [Int] = []) -> Bool {
  finding.is_open and @findings.any((id, it) => {
    not replaced.has(id)
      and it.is_open
      and (it.part, it.title) == (finding.part, finding.title)
      and it.checks.any(check => finding.checks.has(check))
      and (it.only_on is none) != (finding.only_on is none)
  })
}

fn Model.erase_under(edit self, finding: Finding) {
  if finding.only_on is not none { return }
  for check in finding.checks { @results.swap_remove((finding.part, check)) }
}

pub fn Model.log(edit self, finding: Finding) -> Refusal? {
  if finding.checks.is_empty() { return :no_checks }
  if @has_repeat(finding) { return :makes_repeat }
  if @has_twin(finding) { return :makes_twin }
  @findings_logged += 1
  @findings[@findings_logged] = finding
  @erase_under(finding)
  none
}

pub fn Model.edit_finding(edit self, id: Int, checks: Set<Int>, title: Int) -> Refusal? {
  was = copy @findings[id]
  edited = Finding { ..copy was, checks, title }
  if checks.is_empty() { return :no_checks }
  if not was.is_open and checks != was.checks { return :checks_settled }
  if @has_repeat(edited, replaced: [id]) { return :makes_repeat }
  if @has_twin(edited) { return :makes_twin }
  @findings[id] = edited
  @erase_under(Finding { ..edited, checks: checks.difference(was.checks) })
  @named.retain(((spot, named)) => named != id or checks.has(spot.2) == was.checks.has(spot.2))
  none
}

pub fn Model.withdraw(edit self, id: Int) { @findings.retain((other, _) => other != id) }

// The pages that one of these findings is on, and that the place isn't.
pub fn Model.left_out(self, ids: [Int], part: Int, only_on: Int?) -> List<Int> {
  ids
    .flat_map(id => @pages_of(id))
    .filter(page => if only_on is some(only) { page != only } else { not @holds(page, part) })
}

fn Model.merged(self, ids: [Int], part: Int, only_on: Int?) -> Finding {
  merging = ids.map(id => @findings[id])
  claims = merging.filter_map(it => it.waiting).sorted_by(entry => entry.day)
  waiting: Entry? = if claims.size == merging.size { claims.last() } else { none }
  Finding {
    part,
    only_on,
    checks: Set.of(merging.flat_map(it => it.checks.keys())),
    title: merging[0].title,
    waiting,
    past: merging.flat_map(it => it.history()).filter(entry => entry != waiting),
    other_numbers: Set.of(ids[1..] + merging.flat_map(it => it.other_numbers.keys())),
  }
}

// `ids` is in order, so the first is the one that's kept.
pub fn Model.merge(edit self, ids: [Int], part: Int, only_on: Int?) -> Refusal? {
  if ids.size < 2 { return :too_few }
  if ids.any(id => not @findings[id].is_open) { return :merges_fixed }
  if not @left_out(ids, part, only_on).is_empty() { return :leaves_out }
  merged = @merged(ids, part, only_on)
  if @has_repeat(merged, replaced: ids) or @has_twin(merged, replaced: ids) {
    return :merges_to_duplicate
  }

  was = copy self
  @findings.retain((id, _) => not ids[1..].has(id))
  @findings[ids[0]] = merged
  @erase_under(merged)
  @named.retain(((_, named)) => not ids.has(named))
  for ((page, held, check), named) in was.named {
    if ids.has(named) and held == part and not ids.any(id => was.reaches(page, check, id)) {
      @named.add(((page, held, check), ids[0]))
    }
  }

  none
}

pub fn Model.claim_fix(edit self, id: Int, serial: Int) -> Refusal? {
  if not @findings[id].is_open { return :already_fixed }
  @findings[id].waiting = Entry { serial, number: id, day: @today }
  none
}

pub fn Model.drop_claim(edit self, id: Int) { @findings[id].waiting = none }

// What a client can put under Status.
pub table Cell | words: Str {
  blank        | ""
  open         | "Open"
  claimed      | "Fix claimed"
  fixed        | "Fixed"
  other        | "In progress"
}

pub data Row { number: Int, status: Cell, serial: Int }

// `left_out` has the rows' numbers in a spreadsheet, where the first after the headings is 2.
pub data Reading { changed: Set<Int> = Set(), left_out: List<Int> = [] }

pub fn Model.read_csv(edit self, rows: [Row]) -> Reading {
  was = copy self
  var reading = Reading {}
  for at, row in rows {
    id = was.finding_numbered(row.number) else {
      reading.left_out.push(at + 2)
      continue
    }

    if row.status == :blank { continue }
    finding = was.findings[id]
    is_disputed = rows.any(other => {
      was.finding_numbered(other.number) == id
        and other.status != :blank
        and other.status != row.status
    })

    needs_retest = if row.status == :fixed { finding.is_claimed() } else { not finding.is_open }
    is_news = finding.is_open and finding.is_claimed() == (row.status == :open)
    if row.status == :other or is_disputed or needs_retest {
      reading.left_out.push(at + 2)
    } else if is_news and reading.changed.add(id) {
      made = Entry { serial: row.serial, number: id, day: @today }
      @findings[id].waiting = if row.status == :open { none } else { made }
    }
  }

  reading
}

pub fn Model.retest(
  edit self,
  id: Int,
  page: Int?,
  is_fixed: Bool,
  passing: Set<Int>,
  serial: Int,
) -> Refusal? {
  finding = copy @findings[id]
  pages = @pages_of(id)
  if not (if page is some(tried) { pages.has(tried) } else { pages.is_empty() }) {
    return :not_there_today
  }

  if is_fixed and finding.is_open and page is some(tried) and not @closers_of(id).has(tried) {
    return :differs_here
  }

  if not is_fixed and not finding.is_open and @has_twin(Finding { ..finding, is_open: true }) {
    return :reopens_duplicate
  }

  @findings[id] = Finding {
    ..finding,
    is_open: not is_fixed,
    waiting: none,
    past: finding.history() + [Entry { serial, number: id, day: @today }],
    failed_at_closing: @said_to_fail(id),
  }

  @last_retested_on = page
  if finding.only_on is none and finding.is_open == is_fixed {
    for check in finding.checks {
      is_pass = passing.has(check) and not @has_own_fault(finding.part, check)
      @results[(finding.part, check)] = if is_pass { :passed } else { :untested }
    }
  }

  none
}
