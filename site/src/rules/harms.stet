// What must never happen to someone who relies on a report. These are worded from the stored
// records, and without the helpers that the verdicts are worked out by.
import ./audit { Audit, CheckId, Journey, PageId, Spot, Subject, follows_merge }
import ./book { Book }
import ./finding { FindingId, Place }
import ./nesting { ComponentId }
import ./verdict { Verdict }

// Whether the page holds the first component in `chain`, that holds the second, and so on.
spec fn leads_down(audit: Audit, page: PageId, chain: [ComponentId]) -> Bool {
  chain.size > 0
    and audit.pages.get(page) is some(top)
    and top.parts.has(chain[0])
    and every at in 1..chain.size {
      audit.components.get(chain[at - 1]) is some(holder) and holder.parts.has(chain[at])
    }
}

proof fn reaches_the_end(audit: Audit, page: PageId, chain: [ComponentId]) {
  require leads_down(audit, page, chain)
  claim audit.components_on(page).has(chain[chain.size - 1])

  if chain.size > 1 { reaches_the_end(audit, page, chain[..chain.size - 1]) }
}

// However deep a component is buried, its open fault fails the page for each of its checks, unless
// an exception there for that very check names that very fault.
pub proof fn no_fault_is_buried(audit: Audit, page: PageId, chain: [ComponentId], id: FindingId) {
  require leads_down(audit, page, chain) and audit.findings.has(id)
  require audit.occurs_today(id, page) returns _

  spec component = chain[chain.size - 1]
  spec finding = audit.findings[id]
  claim if finding.place == :shared(component) and finding.is_open() {
    every check in finding.checks {
      audit.verdict(page, check) == :failed
        or (audit.exceptions.get(Spot { page, component, check }) is some(made)
          and made.waives.has(id))
    }
  }

  reaches_the_end(audit, page, chain)
}

// Today's sample puts a shared fault on every page that has its component, however deep, less those
// whose exceptions name it for all its checks. That doesn't depend on any verdict, or on whether
// the fault is still open.
pub proof fn no_page_is_left_out_today(
  audit: Audit,
  page: PageId,
  chain: [ComponentId],
  id: FindingId,
) {
  require leads_down(audit, page, chain) and audit.findings.has(id)

  spec component = chain[chain.size - 1]
  spec finding = audit.findings[id]
  claim if finding.place == :shared(component) {
    audit.pages_today(id).has(page) == not every check in finding.checks {
      audit.exceptions.get(Spot { page, component, check }) is some(made) and made.waives.has(id)
    }
  }

  reaches_the_end(audit, page, chain)
}

// A page isn't failed for a check by a fault that doesn't have that check, or that its exception
// for that check names.
pub proof fn no_check_fails_unfairly(audit: Audit, page: PageId, check: CheckId) {
  claim if audit.verdict(page, check) == :failed {
    any id, finding in audit.findings {
      finding.is_open() and finding.checks.has(check) and match finding.place {
        :page(only) | :local(only, _) => page == only
        :shared(component) => audit.components_on(page).has(component)
          and not (audit.exceptions.get(Spot { page, component, check }) is some(made)
            and made.waives.has(id))
      }
    }
  }
}

// A page isn't cleared while anything on it, at any depth, has nothing recorded, or is recorded as
// untested.
pub proof fn no_gap_is_buried(audit: Audit, page: PageId, chain: [ComponentId], check: CheckId) {
  require leads_down(audit, page, chain)
  require audit.components_on(page) returns _

  spec component = chain[chain.size - 1]
  claim if audit.verdict(page, check).is_clear() {
    audit.results.get((:page(page), check)) is some(:passed | :not_applicable)
      and match audit.exceptions.get(Spot { page, component, check }) {
        some(exception) => exception.outcome is :passed | :not_applicable
        none => audit.results.get((:component(component), check)) is some(:passed | :not_applicable)
      }
  }

  reaches_the_end(audit, page, chain)
}

// Nobody is told that a journey works while a fault is open on one of its steps.
pub proof fn no_journey_passes_over_a_fault(audit: Audit, journey: Journey, id: FindingId) {
  require audit.findings.get(id) is some(finding) and finding.is_open()

  claim every step in journey.steps {
    if audit.occurs_today(id, step.page) { audit.journey_verdict(journey) == :failed }
  }
}

// Withdrawing an open fault leaves its page's own content, or its component, still to be tested.
pub fn withdrawing_is_no_pass(take book: Book, id: FindingId, subject: Subject) -> Bool {
  require book.audit.findings.has(id) and book.audit.findings[id].is_open()
  require book.audit.findings[id].place == subject.place()
  claim result

  checks = copy book.audit.findings[id].checks
  book.withdraw_finding(id)
  checks.all(check => not book.audit.own_verdict(subject, check).is_clear())
}

spec fn stays_or_fails(was: Verdict, now: Verdict) -> Bool { now == was or now == :failed }

// A merge changes a page's verdict for a check only to Failed, and only for the merged fault's
// checks.
pub proof fn merging_only_fails(
  was: Audit,
  now: Audit,
  ids: Set<FindingId>,
  place: Place,
  kept: FindingId,
  page: PageId,
  check: CheckId,
) {
  require follows_merge(was, now, ids, place, kept)
  require was.verdict(page, check) returns _ and now.verdict(page, check) returns _
  claim stays_or_fails(was.verdict(page, check), now.verdict(page, check))
  claim now.findings[kept].checks.has(check) or now.verdict(page, check) == was.verdict(page, check)

  prove identical(now.components_on(page), was.components_on(page))
  prove every id: FindingId {
    ids.has(id) or now.reaches_today(id, page, check) == was.reaches_today(id, page, check)
  }

  prove every id in ids {
    if was.reaches_today(id, page, check) { now.reaches_today(kept, page, check) }
  }

  prove if was.verdict(page, check) == :failed { now.verdict(page, check) == :failed }
  prove if not now.reaches_today(kept, page, check) {
    now.result_of(:page(page), check) == was.result_of(:page(page), check)
      and every component in was.components_on(page) {
        now.result_at(Spot { page, component, check })
          == was.result_at(Spot { page, component, check })
      }
  }

  prove if now.verdict(page, check) == :failed {
    was.verdict(page, check) == :failed or now.reaches_today(kept, page, check)
  }
}

// So it is with the verdict on each whole page, and on a journey.
pub proof fn merging_passes_nothing(
  was: Audit,
  now: Audit,
  ids: Set<FindingId>,
  place: Place,
  kept: FindingId,
  journey: Journey,
) {
  require follows_merge(was, now, ids, place, kept)
  require every page: PageId {
    every check: CheckId {
      was.verdict(page, check) returns _ and now.verdict(page, check) returns _
    }
  }

  claim every page: PageId {
    stays_or_fails(was.page_verdict(page), now.page_verdict(page))
  }

  claim stays_or_fails(was.journey_verdict(journey), now.journey_verdict(journey))

  prove every page: PageId {
    every check: CheckId {
      stays_or_fails(was.verdict(page, check), now.verdict(page, check))
        and (now.findings[kept].checks.has(check)
          or now.verdict(page, check) == was.verdict(page, check))
    }
  } by {
    merging_only_fails(was, now, ids, place, kept, page, check)
  }
}

// The verdict on a check doesn't change at all, since each of the merged fault's had failed
// already.
pub proof fn merging_keeps_each_check(
  was: Audit,
  now: Audit,
  ids: Set<FindingId>,
  place: Place,
  kept: FindingId,
  check: CheckId,
) {
  require follows_merge(was, now, ids, place, kept)
  require was.check_verdict(check) returns _ and now.check_verdict(check) returns _
  require every page, _ in was.pages {
    was.verdict(page, check) returns _ and now.verdict(page, check) returns _
  }

  claim now.check_verdict(check) == was.check_verdict(check)

  if now.findings[kept].checks.has(check) {
    prove any id in ids {
      was.findings[id].checks.has(check) and was.findings[id].is_open()
    }

    prove was.check_verdict(check) == :failed and now.check_verdict(check) == :failed
  } else {
    prove every id, finding in was.findings {
      if finding.checks.has(check) {
        now.findings.has(id) and identical(now.findings[id], finding)
      }
    }

    prove every id, finding in now.findings {
      if finding.checks.has(check) {
        was.findings.has(id) and identical(was.findings[id], finding)
      }
    }

    prove (now.check_verdict(check) == :failed) == (was.check_verdict(check) == :failed)
    prove every page, _ in was.pages { now.verdict(page, check) == was.verdict(page, check) } by {
      merging_only_fails(was, now, ids, place, kept, page, check)
    }
  }
}
