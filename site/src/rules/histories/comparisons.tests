// What a book and its model have to agree on after every move.
import ../../parts/spread { spread_of }
import ../../wording { listed, shown_page_names, shown_reach_phrase }
import ../book { Status }
import ../finding { FindingId }
import ../gaps { gaps }
import ../retest_plan { plan_retest }
import ./model { Entry, Finding, is_page }
import ./trial { Trial }

pub fn compare_verdicts(trial: Trial) {
  (model, audit) = (trial.model, trial.book.audit)
  expect audit.pages.size + audit.components.size == model.parts.size
  expect audit.exceptions.values().sum(exception => exception.waives.size) == model.named.size
  expect model.named.all(
    ((spot, id)) => audit.is_waived(FindingId(id), trial.spot(spot.0, spot.1, spot.2))
  )
  expect audit.checks.size == model.checks.size and audit.exceptions.size == model.exceptions.size
  for check in model.checks {
    id = trial.ids_of_checks[check]
    expect audit.check_verdict(id) == model.check_verdict(check)
    for part in model.parts {
      expect audit.own_verdict(trial.subject(part), id) == model.own_verdict(part, check)
      if is_page(part) {
        expect audit.verdict(trial.page(part), id) == model.verdict(part, check)
        continue
      }

      for page in model.pages().filter(page => model.holds(page, part)) {
        expect audit.spot_verdict(trial.spot(page, part, check))
          == model.part_verdict(page, part, check)
      }
    }
  }

  for page in model.pages() {
    expect audit.page_verdict(trial.page(page)) == model.page_verdict(page)
  }

  for _, journey in audit.journeys {
    expect audit.journey_verdict(journey) == model.journey_verdict()
  }
}

pub fn compare_findings(trial: Trial) {
  (model, book) = (trial.model, trial.book)
  open = model.findings.keys().filter(id => model.findings[id].is_open)
  expect book.audit.findings.keys().map(id => Int(id)) == model.findings.keys()
  expect book.audit.open_findings().map(id => Int(id)) == open
  for number in 1..=model.findings_logged {
    now = model.finding_numbered(number)
    expect book.audit.finding_numbered(FindingId(number)) == now.map(n => FindingId(n))
  }

  for number, finding in model.findings {
    id = FindingId(number)
    pages = model.pages_of(number)
    expect book.audit.findings[id].checks == Set.of(trial.check_ids(finding.checks))
    expect book.audit.pages_today(id)
      == pages.map(page => trial.page(page)).sorted_by(page => Int(page))
    status: Status = if finding.is_claimed() {
      :claimed
    } else if finding.is_open {
      :open
    } else {
      :fixed
    }

    expect book.status(id) == status
    expect book.claims.get(id)?.note == finding.waiting.map(it => "{it.serial}")
    compare_history(trial, id, finding)
    compare_shown_pages(trial, id, finding)
  }
}

// What the screens and the CSV say of a fault's pages and journeys.
fn compare_shown_pages(trial: Trial, id: FindingId, finding: Finding) {
  (audit, failed) = (trial.book.audit, trial.model.said_to_fail(Int(id)))
  pages = Set.of(failed.map(it => it.0)).keys().sorted_by(page => Int(trial.page(page)))
  expect shown_page_names(audit, id) == pages.map(page => {
    codes = failed.filter(it => it.0 == page).map(it => "Check {it.1}").sorted()
    if codes.size == finding.checks.size {
      "Page {page}"
    } else {
      "Page {page} ({listed(codes)} only)"
    }
  })

  is_on_journey = trial.model.steps.any(page => pages.has(page))
  expect audit.shown_journeys(id).is_empty() == not is_on_journey
  expect shown_reach_phrase(audit, id)
    == pages.size.with_noun("page", "pages") + if is_on_journey { ", 1 journey" } else { "" }

  drawn = spread_of(audit, id).first_where(column => column.title == "Pages")?.nodes else []
  expect drawn.filter(node => not node.is_spared).map(node => node.label).sorted()
    == pages.map(page => "Page {page}").sorted()
}

fn compare_history(trial: Trial, id: FindingId, finding: Finding) {
  shown = trial.book.history(id).map(entry => {
    words = match entry.event {
      :claimed(statement) => statement.note
      :retested(retest) => retest.note
    }

    serial = words.to_int() else panic("each has its serial")
    Entry { serial, number: Int(entry.number), day: Int(entry.day().day) }
  })

  if finding.other_numbers.is_empty() {
    expect shown == finding.history()
    return
  }

  // Those of one day and one number stay in the order in which they were recorded.
  expect shown.map(it => it.day) == shown.map(it => it.day).sorted()
  expect shown.sorted_by(it => (it.day, it.number))
    == finding.history().sorted_by(it => (it.day, it.number, it.serial))
}

pub fn compare_gaps(trial: Trial) {
  (found, expected) = (gaps(trial.book.audit), trial.model.gaps())
  expect found.sum(gap => gap.checks.size) == expected.size
  for gap in found {
    here = expected.filter(it => trial.place(it.part, it.only_on) == gap.place)
    expect not here.is_empty()
    expect Set.of(gap.checks) == Set.of(here.map(it => trial.ids_of_checks[it.check]))
    expect Set.of(gap.pages(trial.book.audit)) == trial.page_set(here.flat_map(it => it.holds_up))
  }
}

// The plan isn't always the shortest, but with three pages it can't miss.
pub fn compare_plan(trial: Trial) {
  (model, book) = (trial.model, trial.book)
  plan = plan_retest(book)
  var shortest = model.shortest_plans()
  if model.last_retested_on is some(page) and shortest.any(pages => pages.has(page)) {
    shortest.retain(pages => pages.has(page))
  }

  visited = Set.of(plan.visits.map(visit => visit.page))
  expect shortest.any(pages => pages.size == plan.visits.size and trial.page_set(pages) == visited)
  for number, finding in model.findings {
    id = FindingId(number)
    pages = trial.page_set(model.closers_of(number))
    first = plan.visits
      .map(visit => visit.page)
      .filter(page => finding.is_claimed() and pages.has(page))
      .first()
    under =
      plan.visits.flat_map(visit => visit.findings.filter(it => it == id).map(_ => visit.page))
    expect under.size <= 1 and under.first() == first
    expect plan.unplaced.has(id) == (finding.is_claimed() and pages.size == 0)
  }

  expect plan.visits.sum(visit => visit.findings.size) + plan.unplaced.size
    == model.findings.count((_, finding) => finding.is_claimed())
}
