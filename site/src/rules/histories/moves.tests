// The moves that a random history is made of, and the change that each stands for.
import ../audit { Outcome }
import ./model { Cell, Finding, is_page }
import ./trial { Trial }

type PartNumber = Int where 0 <= it <= 5
type ComponentNumber = Int where 0 <= it <= 2
type PageNumber = Int where 3 <= it <= 5
type CheckNumber = Int where 0 <= it <= 2
type Checks = List<CheckNumber> where it.size <= 3
type Title = Int where 0 <= it <= 3
type Picks = List<u8> where it.size <= 3
type Day = Int where 1 <= it <= 3
type Stops = List<PageNumber> where it.size <= 3

// The rows of a client's file. A u8 picks any number that has been given out, or the next.
pub type Sheet = List<(u8, Cell)> where it.size <= 6

// A u8 picks one of the findings or exceptions that there are. `names` has a bit for each finding.
pub type Move =
  | toggle(holder: PartNumber, held: ComponentNumber)
  | remove_part(PartNumber)
  | remove_check(CheckNumber)
  | route(Stops)
  | record(PartNumber, CheckNumber, Outcome)
  | log(PartNumber, Checks, Title, only_on: PageNumber?)
  | reword(u8, Title)
  | change_checks(u8, Checks, retitle: Title?)
  | merge(Picks, PartNumber, only_on: PageNumber?)
  | merge_into_first(Picks)
  | withdraw(u8)
  | make_exception(PageNumber, ComponentNumber, CheckNumber, Outcome, names: u8)
  | except_finding(u8, PageNumber, check: u8, Outcome, names: u8)
  | remove_exception(u8)
  | set_clock(Day)
  | claim_fix(u8)
  | drop_claim(u8)
  | read_csv(Sheet)
  | retest(u8, PageNumber?, is_fixed: Bool, passing: Checks)

fn check_set(checks: Checks) -> Set<Int> { Set.of(checks.map(check => Int(check))) }

fn pick_finding(trial: Trial, n: u8) -> Int? {
  trial.model.findings.keys().get(Int(n) % max(trial.model.findings.size, 1))
}

fn pick_findings(trial: Trial, picks: [u8]) -> List<Int> {
  Set.of(picks.filter_map(n => pick_finding(trial, n))).keys().sorted()
}

fn pick_by_bits(trial: Trial, bits: u8) -> List<Int> {
  trial.model.findings.keys().filter(id => (bits >> (id % 8)) & 1 == 1)
}

fn pick_rows(trial: Trial, sheet: Sheet) -> List<(Int, Cell)> {
  sheet.map(((n, status)) => (Int(n) % (trial.model.findings_logged + 1) + 1, status))
}

pub fn play(edit trial: Trial, move: Move) {
  match move {
    :toggle(holder, held) => trial.toggle(holder, held)
    :remove_part(part) => trial.remove_part(part)
    :remove_check(check) => trial.remove_check(check)
    :route(pages) => trial.route(pages.map(page => Int(page)))
    :record(part, check, outcome) => trial.record(part, check, outcome)
    :log(part, checks, title, only_on) => trial.log(Finding {
      part,
      checks: check_set(checks),
      title,
      only_on: if is_page(part) { none } else { only_on },
    })
    :reword(n, title) => {
      id = pick_finding(trial, n) else return
      trial.edit_finding(id, copy trial.model.findings[id].checks, title)
    }
    :change_checks(n, checks, retitle) => {
      id = pick_finding(trial, n) else return
      trial.edit_finding(
        id,
        check_set(checks),
        retitle.map(it => Int(it)) else trial.model.findings[id].title,
      )
    }
    :merge(picks, part, only_on) =>
      trial.merge(pick_findings(trial, picks), part, if is_page(part) { none } else { only_on })
    :merge_into_first(picks) => {
      finding =
        copy trial.model.findings[pick_finding(trial, picks.first() else return) else return]
      trial.merge(pick_findings(trial, picks), finding.part, finding.only_on)
    }
    :withdraw(n) => trial.withdraw(pick_finding(trial, n) else return)
    :make_exception(page, part, check, outcome, names) =>
      trial.make_exception(page, part, check, outcome, pick_by_bits(trial, names))
    :except_finding(n, page, at, outcome, names) => {
      finding = copy trial.model.findings[pick_finding(trial, n) else return]
      check = finding.checks.keys()[Int(at) % finding.checks.size]
      if not is_page(finding.part) {
        trial.make_exception(page, finding.part, check, outcome, pick_by_bits(trial, names))
      }
    }
    :remove_exception(n) => {
      spots = trial.model.exceptions.keys()
      (page, part, check) = spots.get(Int(n) % max(spots.size, 1)) else return
      trial.remove_exception(page, part, check)
    }
    :set_clock(day) => trial.model.today = day
    :claim_fix(n) => trial.claim_fix(pick_finding(trial, n) else return)
    :drop_claim(n) => trial.drop_claim(pick_finding(trial, n) else return)
    :read_csv(sheet) => trial.read_csv(pick_rows(trial, sheet))
    :retest(n, page, is_fixed, passing) =>
      trial.retest(pick_finding(trial, n) else return, page, is_fixed, check_set(passing))
  }
}
