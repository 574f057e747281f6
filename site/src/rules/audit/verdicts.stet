// The verdicts. None is ever stored, so none can be out of date.
part of audit

// The faults that no retest has closed. Each is here once, however many pages it's on.
pub fn Audit.open_findings(self) -> List<FindingId> {
  claim every id: FindingId {
    result.has(id) == (@findings.get(id) is some(finding) and finding.is_open())
  }

  claim result.all_distinct(id => id)

  @findings.keys().filter(id => @findings[id].is_open())
}

// The open faults that fail one check on one page.
pub fn Audit.faults_on(self, page: PageId, check: CheckId) -> List<FindingId> {
  claim every id: FindingId {
    result.has(id)
      == (@findings.get(id) is some(finding)
        and finding.is_open()
        and @reaches_today(id, page, check))
  }

  claim result.all_distinct(id => id)

  @findings.keys().filter(id => @is_failing(id, @findings[id], page, check))
}

// Those of them that are in one component.
pub fn Audit.faults_at(self, spot: Spot) -> List<FindingId> {
  @faults_on(spot.page, spot.check)
    .filter(id => @findings[id].place.component_id() == spot.component)
}

// The overview asks this of every finding for every cell, so it's given the finding, and looks
// nothing up for most of them.
fn Audit.is_failing(self, id: FindingId, finding: Finding, page: PageId, check: CheckId) -> Bool {
  finding.checks.has(check) and finding.is_open() and @reaches_today(id, page, check)
}

// The verdict on a page's own content, or on a component by itself.
pub fn Audit.own_verdict(self, subject: Subject, check: CheckId) -> Verdict {
  claim (result == :failed) == any _, finding in @findings {
    finding.checks.has(check) and finding.place == subject.place() and finding.is_open()
  }

  claim if result != :failed { result == (@results.get((subject, check)) else :untested) }

  if @has_own_fault(subject, check) { :failed } else { @result_of(subject, check) }
}

// The verdict on a component as one page has it.
pub fn Audit.spot_verdict(self, spot: Spot) -> Verdict {
  claim (result == :failed) == any id, finding in @findings {
    finding.is_open()
      and @reaches_today(id, spot.page, spot.check)
      and (finding.place == :shared(spot.component)
        or finding.place == :local(spot.page, spot.component))
  }

  claim if result != :failed { result == @result_at(spot) }

  if @faults_at(spot).is_empty() { @result_at(spot) } else { :failed }
}

// The verdict on one check for a whole page, with all its components.
pub fn Audit.verdict(self, page: PageId, check: CheckId) -> Verdict {
  claim (result == :failed)
    == any id, finding in @findings { finding.is_open() and @reaches_today(id, page, check) }

  // Untested never counts as passed.
  claim result.is_clear()
    == (result != :failed
      and @result_of(:page(page), check) != :untested
      and every component in @components_on(page) {
        @result_at(Spot { page, component, check }) != :untested
      })

  // Nor does "not applicable": something on the page has to have passed.
  claim if result.is_clear() {
    (result == :passed)
      == (@result_of(:page(page), check) == :passed or any component in @components_on(page) {
        @result_at(Spot { page, component, check }) == :passed
      })
  }

  if @findings.any((id, finding) => @is_failing(id, finding, page, check)) { return :failed }
  var results: List<Verdict> = [@result_of(:page(page), check)]
  for component in @components_on(page) {
    results.push(@result_at(Spot { page, component, check }))
  }

  combine(results)
}

// A page passes when it meets every check that applies to it.
pub fn Audit.page_verdict(self, page: PageId) -> Verdict {
  claim (result == :failed) == any check, _ in @checks { @verdict(page, check) == :failed }
  claim (result == :passed)
    == (@checks.size > 0 and every check, _ in @checks { @verdict(page, check).is_clear() })
  claim result != :not_applicable

  overall = combine(@checks.keys().map(check => @verdict(page, check)))
  if overall.is_clear() { :passed } else { overall }
}

// An open fault fails its check even if it's now on no page, so that neither a change to the sample
// nor a run of exceptions can take the place of a retest.
pub fn Audit.check_verdict(self, check: CheckId) -> Verdict {
  claim (result == :failed)
    == any _, finding in @findings { finding.checks.has(check) and finding.is_open() }
  claim result.is_clear()
    == (result != :failed
      and @pages.size > 0
      and every page, _ in @pages { @verdict(page, check).is_clear() })
  claim if result.is_clear() {
    (result == :passed) == any page, _ in @pages { @verdict(page, check) == :passed }
  }

  if @findings.any((_, finding) => finding.checks.has(check) and finding.is_open()) {
    return :failed
  }

  combine(@pages.keys().map(page => @verdict(page, check)))
}

pub fn Audit.journey_verdict(self, journey: Journey) -> Verdict {
  // A journey passes only if every step does.
  claim (result == :passed)
    == (journey.steps.size > 0
      and every step in journey.steps { @page_verdict(step.page) == :passed })
  claim (result == :failed) == any step in journey.steps { @page_verdict(step.page) == :failed }
  claim result != :not_applicable

  combine(journey.steps.map(step => @page_verdict(step.page)))
}
