// The results for a part by itself. A check that's met is recorded here, and one that isn't is
// logged as a finding.
part of audit

// The result that's recorded for a page's own content, or for a component's.
pub fn Audit.result_of(self, subject: Subject, check: CheckId) -> Outcome {
  @results.get((subject, check)) else :untested
}

// The open faults that stand in for a part's result for one check. Those for one page alone don't.
pub fn Audit.own_faults(self, subject: Subject, check: CheckId) -> List<FindingId> {
  claim every id: FindingId {
    result.has(id)
      == (@findings.get(id) is some(finding)
        and finding.is_open()
        and finding.checks.has(check)
        and finding.place == subject.place())
  }

  @findings.keys().filter(id => is_own_fault(@findings[id], subject, check))
}

pub fn Audit.has_own_fault(self, subject: Subject, check: CheckId) -> Bool {
  @findings.any((_, finding) => is_own_fault(finding, subject, check))
}

fn is_own_fault(finding: Finding, subject: Subject, check: CheckId) -> Bool {
  finding.checks.has(check) and finding.place.subject() == subject and finding.is_open()
}

pub fn Audit.record(edit self, subject: Subject, check: CheckId, outcome: Outcome) {
  claim succeeds
    == (@checks.has(check)
      and is_among(subject, @pages, @components)
      and not @has_own_fault(subject, check))
  claim if succeeds { @result_of(subject, check) == outcome }
  claim every other: (Subject, CheckId) {
    other == (subject, check) or @results.get(other) == (old @results).get(other)
  }

  if not @checks.has(check) or not is_among(subject, @pages, @components) { fail Refusal.gone }
  if @has_own_fault(subject, check) { fail Refusal.needs_retest }
  if outcome == :untested {
    @results.swap_remove((subject, check))
  } else {
    @results[(subject, check)] = outcome
  }
}

// Erases the results that a fault stands in for, and leaves a pass for those checks in `passed`.
fn reset_under(
  edit results: Map<(Subject, CheckId), Outcome>,
  finding: Finding,
  passed: [CheckId] = [],
) {
  claim every key: (Subject, CheckId) {
    if key.0.place() == finding.place and finding.checks.has(key.1) {
      if passed.has(key.1) { results.get(key) == :passed } else { not results.has(key) }
    } else {
      results.get(key) == (old results).get(key)
    }
  }

  subject = finding.place.subject() else return
  for check in finding.checks {
    invariant every key: (Subject, CheckId) {
      if key.0 == subject and finding.checks.has(key.1) and not _rest.has(key.1) {
        if passed.has(key.1) { results.get(key) == :passed } else { not results.has(key) }
      } else {
        results.get(key) == (old results).get(key)
      }
    }

    results.swap_remove((subject, check))
    if passed.has(check) { results[(subject, check)] = :passed }
  }
}
