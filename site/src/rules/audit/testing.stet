// What testing finds. A check that's met is recorded as a result, and one that isn't as a finding.
part of audit

// The result that's recorded for a page's own content, or for a component's.
pub fn Audit.result_of(self, subject: Subject, check: CheckId) -> Outcome {
  @results.get((subject, check)) else :untested
}

pub fn Audit.has_open_finding(self, subject: Subject, check: CheckId) -> Bool {
  @findings.any((_, finding) => {
    finding.check == check and finding.place.subject() == subject and finding.is_open()
  })
}

pub fn Audit.record(edit self, subject: Subject, check: CheckId, outcome: Outcome) {
  claim succeeds
    == (@checks.has(check)
      and is_among(subject, @pages, @components)
      and not @has_open_finding(subject, check))
  claim if succeeds { @result_of(subject, check) == outcome }
  claim every other: (Subject, CheckId) {
    other == (subject, check) or @results.get(other) == (old @results).get(other)
  }

  if not @checks.has(check) or not is_among(subject, @pages, @components) { fail Refusal.gone }
  if @has_open_finding(subject, check) { fail Refusal.needs_retest }
  if outcome == :untested {
    @results.swap_remove((subject, check))
  } else {
    @results[(subject, check)] = outcome
  }
}

// A finding takes the place of any earlier result, so an old pass can't come back if it's
// withdrawn.
pub fn Audit.log_finding(edit self, check: CheckId, place: Place, fault: Fault) -> FindingId {
  claim if succeeds {
    not (old @findings).has(result) and @findings.get(result) == Finding { check, place, fault }
  }

  claim every key, _ in old @results {
    @results.has(key) or (key.0.place() == place and key.1 == check)
  }

  claim if succeeds { @findings.size == old @findings.size + 1 }

  claim if succeeds { is_counted_once(self, result) }

  // No earlier exception can hide a new fault.
  claim if succeeds {
    every spot: Spot { not @is_waived(result, spot) }
  }

  if not @checks.has(check) or not is_in_sample(place, @pages, @components) { fail Refusal.gone }
  finding = Finding { check, place, fault }
  if @findings.any((_, other) => finding.repeats(other)) { fail Refusal.already_logged }
  if @findings.any((_, other) => finding.overlaps(other)) { fail Refusal.already_open }

  id = FindingId(take_id(edit @next_finding))
  if place.subject() is some(subject) { @results.swap_remove((subject, check)) }
  @findings[id] = finding
  id
}

// Whether no page is failed twice, by this finding and by another that says the same of the same
// part.
spec fn is_counted_once(audit: Audit, id: FindingId) -> Bool {
  finding = audit.findings.get(id) else return false
  every other, rival in audit.findings {
    if other != id
        and finding.is_open()
        and rival.is_open()
        and rival.check == finding.check
        and rival.place.component_id() == finding.place.component_id()
        and is_same_name(finding.fault.title, rival.fault.title) {
      every page: PageId {
        not (audit.occurs_on(id, page) and audit.occurs_on(other, page))
      }
    }
  }
}

pub fn Audit.reword_finding(edit self, id: FindingId, fault: Fault) {
  claim if succeeds { @findings[id].fault == fault }
  claim if succeeds and not is_same_name(fault.title, (old @findings)[id].fault.title) {
    is_counted_once(self, id)
  }

  claim every other, finding in old @findings { other == id or @findings.get(other) == finding }

  saved = @findings.get(id) else fail Refusal.gone
  reworded = Finding { ..copy saved, fault }
  if @findings.any((other, finding) => other != id and reworded.repeats(finding)) {
    fail Refusal.already_logged
  }

  // Two that overlap already, as they may in a file, can still be edited.
  if @findings.any((_, other) => reworded.overlaps(other) and not saved.overlaps(other)) {
    fail Refusal.already_open
  }

  @findings[id] = reworded
}

// Whether this is the only fault that's open for its check in a component, or in a page's own
// content. A fault for one page alone never is.
pub fn Audit.is_last_open(self, id: FindingId) -> Bool {
  finding = @findings.get(id) else return false
  finding.is_open() and finding.place.subject() is not none and @findings.all((other, rival) => {
    other == id
      or rival.check != finding.check
      or rival.place != finding.place
      or not rival.is_open()
  })
}

// The open findings that keep a closed one from being reopened, since it couldn't be logged beside
// them.
pub fn Audit.open_twins(self, id: FindingId) -> List<FindingId> {
  claim every twin in result {
    @findings.get(id) is some(closed)
      and not closed.is_open()
      and @findings.get(twin) is some(rival)
      and rival.is_open()
      and rival.check == closed.check
      and rival.place.component_id() == closed.place.component_id()
      and is_same_name(closed.fault.title, rival.fault.title)
  }

  finding = @findings.get(id) else return []
  if finding.is_open() { return [] }
  reopened = Finding { ..copy finding, retests: [] }
  @open_findings()
    .filter(other => reopened.repeats(@findings[other]) or reopened.overlaps(@findings[other]))
}

// Closing the last open fault leaves its check untested there, unless she says that it passes.
internal fn Audit.add_retest(edit self, id: FindingId, retest: Retest, passes_check: Bool) {
  claim succeeds
    == ((old @findings).has(id) and (retest.is_fixed or (old self).open_twins(id).is_empty()))
  claim if succeeds {
    @findings[id].retests == (old @findings)[id].retests + [retest]
      and @findings[id] == Finding { ..(old @findings)[id], retests: @findings[id].retests }
  }

  claim every other, finding in old @findings { other == id or @findings.get(other) == finding }
  claim if succeeds {
    follows_retest(old self, self, id, retest.is_fixed, passes_check)
  }

  if not retest.is_fixed and not @open_twins(id).is_empty() { fail Refusal.twin_is_open }
  is_pass = retest.is_fixed and passes_check and @is_last_open(id)
  edit finding = @findings.get(id) else fail Refusal.gone
  stays_closed = retest.is_fixed and not finding.is_open()
  finding.retests.push(retest)
  if stays_closed { return }
  check = copy finding.check
  subject = finding.place.subject() else return
  @results.swap_remove((subject, check))
  if is_pass { @results[(subject, check)] = :passed }
}

// What a retest does to the results. It leaves a pass only if it closed the fault, no other is open
// in the same place, and she said that the check passes. It touches no result for anything else, or
// for a fault that stays closed.
pub spec fn follows_retest(
  was: Audit,
  now: Audit,
  id: FindingId,
  is_fixed: Bool,
  passes_check: Bool,
) -> Bool {
  retested = was.findings.get(id) else return false
  stays_closed = is_fixed and not retested.is_open()
  is_last = every other, finding in was.findings {
    other == id
      or finding.check != retested.check
      or finding.place != retested.place
      or not finding.is_open()
  }

  every key: (Subject, CheckId) {
    if key.0.place() != retested.place or key.1 != retested.check or stays_closed {
      now.results.get(key) == was.results.get(key)
    } else if is_fixed and is_last and passes_check {
      now.results.get(key) == :passed
    } else {
      not now.results.has(key)
    }
  }
}

// This is for a finding that was logged by mistake. It records no pass.
internal fn Audit.withdraw_finding(edit self, id: FindingId) {
  claim identical(@results, old @results) and not @findings.has(id)
  claim every other, finding in old @findings { other == id or @findings.get(other) == finding }

  @findings.retain((other, _) => other != id)
}
