// The pages that a fault is said to be on. An open one follows today's sample, and a fixed one has
// those that it had when it was closed. No verdict, and no retest, goes by these.
part of audit

// A fault's pages, each with the checks that reached it.
pub type Reach = Map<PageId, Set<CheckId>>

pub fn Audit.is_shown_on(self, id: FindingId, page: PageId) -> Bool {
  claim result == if @closed_on.get(id) is some(had) { had.has(page) } else { @occurs_on(id, page) }

  had = @closed_on.get(id) else return @occurs_on(id, page)
  had.has(page)
}

pub fn Audit.shown_pages(self, id: FindingId) -> List<PageId> {
  claim every page: PageId { result.has(page) == @is_shown_on(id, page) }
  claim result.all_distinct(page => page)
  claim if @findings.get(id)?.is_open() == true {
    every page: PageId { result.has(page) == @occurs_on(id, page) }
  }

  @pages.keys().filter(page => @is_shown_on(id, page))
}

// Those of a fault's checks for which it's on that page.
pub fn Audit.shown_checks(self, id: FindingId, page: PageId) -> Set<CheckId> {
  had = @closed_on.get(id) else return @checks_reaching(id, page)
  had.get(page) else Set()
}

// The journeys that now have a step on one of a fault's pages.
pub fn Audit.journeys_hit(self, id: FindingId) -> List<JourneyId> {
  claim every journey_id, journey in @journeys {
    result.has(journey_id) == any step in journey.steps { @is_shown_on(id, step.page) }
  }

  @journeys.keys()
    .filter(journey => @journeys[journey].steps.any(step => @is_shown_on(id, step.page)))
}

fn Audit.checks_reaching(self, id: FindingId, page: PageId) -> Set<CheckId> {
  claim every check: CheckId { result.has(check) == @reaches(id, page, check) }

  finding = @findings.get(id) else return Set()
  finding.checks.filter(check => @reaches(id, page, check))
}

fn Audit.reach_today(self, id: FindingId) -> Reach {
  claim is_reach_of(self, id, result)

  pages = @locations(id)
  var reach = Reach()
  for at, page in pages {
    invariant every done: PageId { reach.has(done) == pages[..at].has(done) }
    invariant every done, checks in reach {
      every check: CheckId { checks.has(check) == @reaches(id, done, check) }
    }

    reach[page] = @checks_reaching(id, page)
  }

  reach
}

pub spec fn is_reach_of(audit: Audit, id: FindingId, reach: Reach) -> Bool {
  (every page: PageId { reach.has(page) == audit.occurs_on(id, page) })
    and every page, checks in reach {
      every check: CheckId { checks.has(check) == audit.reaches(id, page, check) }
    }
}

// An earlier book has no record of a fixed fault's pages, so it's given those that it has now.
internal fn Audit.record_missing_pages(edit self) {
  claim identical(self, Audit { ..old self, closed_on: @closed_on })
  claim every id, finding in @findings { finding.is_open() or @closed_on.has(id) }
  claim every id, had in @closed_on { (old @closed_on).has(id) or is_reach_of(old self, id, had) }

  missing = @findings.keys().filter(id => not @findings[id].is_open() and not @closed_on.has(id))
  for id in missing { @closed_on[id] = @reach_today(id) }
}

fn forget_page(edit closed_on: Map<FindingId, Reach>, page: PageId) {
  claim every id: FindingId { closed_on.has(id) == (old closed_on).has(id) }
  claim every id, had in closed_on { removes_only((old closed_on)[id], had, page) }
  claim every id, had in closed_on {
    every other, checks in had {
      other != page
        and (old closed_on)[id].has(other)
        and identical(checks, (old closed_on)[id][other])
    }
  }

  for _, edit had in closed_on { had.retain((other, _) => other != page) }
}
