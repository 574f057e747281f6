// What testing finds. A check that's met is recorded as a result, and one that isn't as a finding.
part of audit

// The result that's recorded for a page's own content, or for a component's.
pub fn Audit.result_of(self, subject: Subject, check: CheckId) -> Outcome {
  @results.get((subject, check)) else :untested
}

pub fn Audit.has_open_finding(self, subject: Subject, check: CheckId) -> Bool {
  @findings.any((_, finding) => {
    finding.checks.has(check) and finding.place.subject() == subject and finding.is_open()
  })
}

pub fn Audit.record(edit self, subject: Subject, check: CheckId, outcome: Outcome) {
  claim succeeds
    == (@checks.has(check)
      and is_among(subject, @pages, @components)
      and not @has_open_finding(subject, check))
  claim if succeeds { @result_of(subject, check) == outcome }
  claim every other: (Subject, CheckId) {
    other == (subject, check) or @results.get(other) == (old @results).get(other)
  }

  if not @checks.has(check) or not is_among(subject, @pages, @components) { fail Refusal.gone }
  if @has_open_finding(subject, check) { fail Refusal.needs_retest }
  if outcome == :untested {
    @results.swap_remove((subject, check))
  } else {
    @results[(subject, check)] = outcome
  }
}

// A finding takes the place of any earlier result, so an old pass can't come back if it's
// withdrawn.
pub fn Audit.log_finding(edit self, checks: [CheckId], place: Place, fault: Fault) -> FindingId {
  claim if succeeds {
    not (old @findings).has(result)
      and @findings.get(result) == Finding { checks: Set.of(checks), place, fault }
  }

  claim every key, _ in old @results {
    @results.has(key) or (key.0.place() == place and checks.has(key.1))
  }

  claim if succeeds { @findings.size == old @findings.size + 1 }
  claim if succeeds { Int(result) >= old @next_finding }

  claim if succeeds { is_counted_once(self, result) }

  // No earlier exception can hide a new fault.
  claim if succeeds {
    every spot: Spot { not @is_waived(result, spot) }
  }

  if checks.is_empty() { fail Refusal.no_checks }
  if not checks.all(check => @checks.has(check)) { fail Refusal.gone }
  if not is_in_sample(place, @pages, @components) { fail Refusal.gone }
  finding = Finding { checks: Set.of(checks), place, fault }
  if @findings.any((_, other) => finding.repeats(other)) { fail Refusal.already_logged }
  if @findings.any((_, other) => finding.overlaps(other)) { fail Refusal.already_open }

  id = FindingId(take_id(edit @next_finding))
  reset_under(edit @results, finding)
  @findings[id] = finding
  id
}

// Erases the results that a fault stands in for, and leaves a pass for those checks in `passed`.
fn reset_under(
  edit results: Map<(Subject, CheckId), Outcome>,
  finding: Finding,
  passed: [CheckId] = [],
) {
  claim every key: (Subject, CheckId) {
    if key.0.place() == finding.place and finding.checks.has(key.1) {
      if passed.has(key.1) { results.get(key) == :passed } else { not results.has(key) }
    } else {
      results.get(key) == (old results).get(key)
    }
  }

  subject = finding.place.subject() else return
  for check in finding.checks {
    invariant every key: (Subject, CheckId) {
      if key.0 == subject and finding.checks.has(key.1) and not _rest.has(key.1) {
        if passed.has(key.1) { results.get(key) == :passed } else { not results.has(key) }
      } else {
        results.get(key) == (old results).get(key)
      }
    }

    results.swap_remove((subject, check))
    if passed.has(check) { results[(subject, check)] = :passed }
  }
}

// Whether no page is failed twice, by this finding and by another that says the same of the same
// part.
spec fn is_counted_once(audit: Audit, id: FindingId) -> Bool {
  audit.findings.get(id) is some(finding)
    and every check in finding.checks { is_counted_once_for(audit, id, check) }
}

spec fn is_counted_once_for(audit: Audit, id: FindingId, check: CheckId) -> Bool {
  finding = audit.findings.get(id) else return false
  every other, rival in audit.findings {
    if other != id
        and finding.is_open()
        and rival.is_open()
        and rival.checks.has(check)
        and rival.place.component_id() == finding.place.component_id()
        and is_same_name(finding.fault.title, rival.fault.title) {
      every page: PageId {
        not (audit.occurs_today(id, page) and audit.occurs_today(other, page))
      }
    }
  }
}

// Whether no other open finding for this check is a repeat or a twin of this one.
spec fn stands_alone(
  findings: Map<FindingId, Finding>,
  id: FindingId,
  finding: Finding,
  check: CheckId,
) -> Bool {
  every other, rival in findings {
    other == id
      or not rival.checks.has(check)
      or not (finding.repeats(rival) or finding.overlaps(rival))
  }
}

proof fn alone_is_counted_once(audit: Audit, id: FindingId) {
  require audit.findings.has(id)
  claim every check in audit.findings[id].checks {
    if stands_alone(audit.findings, id, audit.findings[id], check) {
      is_counted_once_for(audit, id, check)
    }
  }
}

// The findings that one would repeat, or be a twin of, if it were edited in this way.
pub fn Audit.rivals_of_edit(
  self,
  id: FindingId,
  checks: [CheckId],
  fault: Fault,
) -> List<FindingId> {
  claim if @findings.get(id) is some(saved) {
    edited = Finding { ..saved, checks: Set.of(checks), fault }
    every other, rival in @findings {
      if other != id and not result.has(other) {
        not edited.repeats(rival)
          and if edited.overlaps(rival) {
            saved.overlaps(rival)
              and every check in checks { saved.checks.has(check) or not rival.checks.has(check) }
          }
      }
    }
  }

  saved = @findings.get(id) else return []
  edited = Finding { ..copy saved, checks: Set.of(checks), fault }
  @findings.keys().filter(other => {
    rival = @findings[other]

    // Two that overlap already, as they may in a file, can be edited until they share more checks.
    is_no_worse = saved.overlaps(rival)
      and checks.all(check => saved.checks.has(check) or not rival.checks.has(check))
    other != id and (edited.repeats(rival) or (edited.overlaps(rival) and not is_no_worse))
  })
}

// Adding a check is like logging the fault for it, and taking one off is like withdrawing it.
pub fn Audit.edit_finding(edit self, id: FindingId, checks: [CheckId], fault: Fault) {
  spec was = (old @findings)[id]
  claim if succeeds {
    @findings[id] == Finding { ..was, checks: Set.of(checks), fault }
  }

  claim if succeeds and not was.is_open() { @findings[id].checks == was.checks }
  claim if succeeds and not is_same_name(fault.title, was.fault.title) { is_counted_once(self, id) }
  claim every other, finding in old @findings { other == id or @findings.get(other) == finding }

  // An added check has no twin, no earlier exception covers it, and only its result is erased.
  claim if succeeds {
    every check in checks {
      was.checks.has(check) or is_counted_once_for(self, id, check)
    }
  }

  claim if succeeds {
    every spot: Spot {
      @is_waived(id, spot)
        == ((old self).is_waived(id, spot) and was.checks.has(spot.check) == checks.has(spot.check))
    }
  }

  claim every other: FindingId {
    other == id or every spot: Spot { @is_waived(other, spot) == (old self).is_waived(other, spot) }
  }

  claim every key, _ in old @results {
    @results.has(key)
      or (key.0.place() == was.place and checks.has(key.1) and not was.checks.has(key.1))
  }

  saved = copy (@findings.get(id) else fail Refusal.gone)
  if checks.is_empty() { fail Refusal.no_checks }
  if not checks.all(check => @checks.has(check)) { fail Refusal.gone }
  edited = Finding { ..copy saved, checks: Set.of(checks), fault }
  if not saved.is_open() and edited.checks != saved.checks { fail Refusal.checks_settled }
  rivals = @rivals_of_edit(id, checks, fault)
  if rivals.any(other => edited.repeats(@findings[other])) { fail Refusal.already_logged }
  if not rivals.is_empty() { fail Refusal.already_open }
  prove every other, rival in @findings { other == id or not edited.repeats(rival) }
  prove every check in checks {
    (saved.checks.has(check) and is_same_name(fault.title, saved.fault.title))
      or stands_alone(@findings, id, edited, check)
  }

  if saved.is_open() { reset_under(edit @results, edited) }
  stop_naming(edit @exceptions, id, saved.checks, edited.checks)
  @findings[id] = edited
  proof alone_is_counted_once(self, id)
}

// Takes a fault's name out of the exceptions for the checks that it has gained or lost.
fn stop_naming(
  edit exceptions: Map<Spot, Exception>,
  id: FindingId,
  before: Set<CheckId>,
  after: Set<CheckId>,
) {
  claim differ_only_in_names(old exceptions, exceptions)
  claim every spot, exception in exceptions {
    every named: FindingId {
      exception.waives.has(named)
        == ((old exceptions)[spot].waives.has(named)
          and (named != id or before.has(spot.check) == after.has(spot.check)))
    }
  }

  for spot, edit exception in exceptions {
    if before.has(spot.check) != after.has(spot.check) {
      exception.waives.retain(named => named != id)
    }
  }
}

// The checks for which this is the only fault that's open in a component, or in a page's own
// content. A fault for one page alone has none.
pub fn Audit.last_open_for(self, id: FindingId) -> Set<CheckId> {
  claim every check: CheckId {
    result.has(check)
      == (@findings.get(id) is some(finding)
        and finding.is_open()
        and finding.place.subject() is not none
        and finding.checks.has(check)
        and every other, rival in @findings {
          other == id
            or not rival.checks.has(check)
            or rival.place != finding.place
            or not rival.is_open()
        })
  }

  finding = @findings.get(id) else return Set()
  if not finding.is_open() or finding.place.subject() is none { return Set() }
  finding.checks.filter(check => @findings.all((other, rival) => {
    other == id
      or not rival.checks.has(check)
      or rival.place != finding.place
      or not rival.is_open()
  }))
}

// The open findings that keep a closed one from being reopened, since it couldn't be logged beside
// them.
pub fn Audit.open_twins(self, id: FindingId) -> List<FindingId> {
  claim every twin in result {
    @findings.get(id) is some(closed)
      and not closed.is_open()
      and @findings.get(twin) is some(rival)
      and rival.is_open()
      and rival.checks.has_any(closed.checks)
      and rival.place.component_id() == closed.place.component_id()
      and is_same_name(closed.fault.title, rival.fault.title)
  }

  claim if result.is_empty() and @findings.get(id) is some(closed) and not closed.is_open() {
    every _, rival in @findings {
      not rival.is_open()
        or not rival.checks.has_any(closed.checks)
        or not is_same_name(closed.fault.title, rival.fault.title)
        or (rival.place != closed.place
          and not (rival.place.component_id() == closed.place.component_id()
            and (rival.place is :shared(_) or closed.place is :shared(_))))
    }
  }

  finding = @findings.get(id) else return []
  if finding.is_open() { return [] }
  reopened = Finding { ..copy finding, retests: [] }
  @open_findings()
    .filter(other => reopened.repeats(@findings[other]) or reopened.overlaps(@findings[other]))
}

// Closing a check's last open fault leaves it untested there, unless it's one of `passing`.
internal fn Audit.add_retest(edit self, id: FindingId, retest: Retest, passing: [CheckId]) {
  claim succeeds
    == ((old @findings).has(id) and (retest.is_fixed or (old self).open_twins(id).is_empty()))
  claim if succeeds {
    @findings[id].retests == (old @findings)[id].retests + [retest]
      and @findings[id] == Finding { ..(old @findings)[id], retests: @findings[id].retests }
  }

  claim every other, finding in old @findings { other == id or @findings.get(other) == finding }
  claim if succeeds { follows_retest(old self, self, id, retest.is_fixed, passing) }

  claim if succeeds and retest.is_fixed and (old @findings)[id].is_open() {
    @pages_when_fixed.get(id) is some(had) and matches_today(old self, id, had)
  }

  if not retest.is_fixed and not @open_twins(id).is_empty() { fail Refusal.twin_is_open }
  last_for = @last_open_for(id)
  passed = passing.filter(check => retest.is_fixed and last_for.has(check))
  prove every check: CheckId {
    passed.has(check) == (retest.is_fixed and passing.has(check) and last_for.has(check))
  }

  finding = @findings.get(id) else fail Refusal.gone
  stays_closed = retest.is_fixed and not finding.is_open()
  if not retest.is_fixed {
    @pages_when_fixed.swap_remove(id)
  } else if not stays_closed {
    @pages_when_fixed[id] = @checks_by_page_today(id)
  }

  if not stays_closed { reset_under(edit @results, finding, passed: passed) }
  @findings[id].retests.push(retest)
  prove if @findings[id].is_open() and not (old @findings)[id].is_open() {
    is_counted_once(self, id)
  }
}

// What a retest does to the results. It leaves a pass for a check only if it closed the fault, no
// other is open for that check in the same place, and she said that the check passes. It touches no
// result for anything else, or for a fault that stays closed.
pub spec fn follows_retest(
  was: Audit,
  now: Audit,
  id: FindingId,
  is_fixed: Bool,
  passing: [CheckId],
) -> Bool {
  retested = was.findings.get(id) else return false
  stays_closed = is_fixed and not retested.is_open()
  every key: (Subject, CheckId) {
    is_last = every other, finding in was.findings {
      other == id
        or not finding.checks.has(key.1)
        or finding.place != retested.place
        or not finding.is_open()
    }

    if key.0.place() != retested.place or not retested.checks.has(key.1) or stays_closed {
      now.results.get(key) == was.results.get(key)
    } else if is_fixed and is_last and passing.has(key.1) {
      now.results.get(key) == :passed
    } else {
      not now.results.has(key)
    }
  }
}

// This is for a finding that was logged by mistake. It records no pass.
internal fn Audit.withdraw_finding(edit self, id: FindingId) {
  claim identical(@results, old @results) and not @findings.has(id)
  claim every other, finding in old @findings { other == id or @findings.get(other) == finding }

  @findings.retain((other, _) => other != id)
  @pages_when_fixed.swap_remove(id)
}
