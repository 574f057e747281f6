// The pages that a fault is said to be on. An open one follows today's sample, and a fixed one has
// those that it had when it was closed. No verdict, and no retest, goes by these.
part of audit

// A fault's pages, each with the checks that reached it.
pub type ChecksByPage = Map<PageId, Set<CheckId>>

pub fn Audit.is_shown_on(self, id: FindingId, page: PageId) -> Bool {
  claim result
    == if @pages_when_fixed.get(id) is some(had) { had.has(page) } else { @occurs_today(id, page) }

  had = @pages_when_fixed.get(id) else return @occurs_today(id, page)
  had.has(page)
}

pub fn Audit.shown_pages(self, id: FindingId) -> List<PageId> {
  claim every page: PageId { result.has(page) == @is_shown_on(id, page) }
  claim result.all_distinct(page => page)
  claim if @findings.get(id)?.is_open() == true {
    every page: PageId { result.has(page) == @occurs_today(id, page) }
  }

  @pages.keys().filter(page => @is_shown_on(id, page))
}

// Those of a fault's checks for which it's on that page.
pub fn Audit.shown_checks(self, id: FindingId, page: PageId) -> Set<CheckId> {
  had = @pages_when_fixed.get(id) else return @checks_today(id, page)
  had.get(page) else Set()
}

// The journeys that now have a step on one of a fault's pages.
pub fn Audit.shown_journeys(self, id: FindingId) -> List<JourneyId> {
  claim every journey_id, journey in @journeys {
    result.has(journey_id) == any step in journey.steps { @is_shown_on(id, step.page) }
  }

  @journeys.keys()
    .filter(journey => @journeys[journey].steps.any(step => @is_shown_on(id, step.page)))
}

fn Audit.checks_today(self, id: FindingId, page: PageId) -> Set<CheckId> {
  claim every check: CheckId { result.has(check) == @reaches_today(id, page, check) }

  finding = @findings.get(id) else return Set()
  finding.checks.filter(check => @reaches_today(id, page, check))
}

fn Audit.checks_by_page_today(self, id: FindingId) -> ChecksByPage {
  claim matches_today(self, id, result)

  pages = @pages_today(id)
  var by_page = ChecksByPage()
  for at, page in pages {
    invariant every done: PageId { by_page.has(done) == pages[..at].has(done) }
    invariant every done, checks in by_page {
      every check: CheckId { checks.has(check) == @reaches_today(id, done, check) }
    }

    by_page[page] = @checks_today(id, page)
  }

  by_page
}

// Whether these are just the pages and checks that today's sample gives the fault.
pub spec fn matches_today(audit: Audit, id: FindingId, by_page: ChecksByPage) -> Bool {
  (every page: PageId { by_page.has(page) == audit.occurs_today(id, page) })
    and every page, checks in by_page {
      every check: CheckId { checks.has(check) == audit.reaches_today(id, page, check) }
    }
}

// An earlier book has no record of a fixed fault's pages, so it's given those that it has now.
internal fn Audit.record_missing_pages(edit self) {
  claim identical(self, Audit { ..old self, pages_when_fixed: @pages_when_fixed })
  claim every id, finding in @findings { finding.is_open() or @pages_when_fixed.has(id) }
  claim every id, had in @pages_when_fixed {
    (old @pages_when_fixed).has(id) or matches_today(old self, id, had)
  }

  missing =
    @findings.keys().filter(id => not @findings[id].is_open() and not @pages_when_fixed.has(id))
  for id in missing { @pages_when_fixed[id] = @checks_by_page_today(id) }
}

fn forget_page(edit pages_when_fixed: Map<FindingId, ChecksByPage>, page: PageId) {
  claim every id: FindingId { pages_when_fixed.has(id) == (old pages_when_fixed).has(id) }
  claim every id, had in pages_when_fixed { removes_only((old pages_when_fixed)[id], had, page) }
  claim every id, had in pages_when_fixed {
    every other, checks in had {
      other != page
        and (old pages_when_fixed)[id].has(other)
        and identical(checks, (old pages_when_fixed)[id][other])
    }
  }

  for _, edit had in pages_when_fixed { had.retain((other, _) => other != page) }
}
