// What testing finds. A check that's met is recorded as a result, and one that isn't as a finding.
part of audit

// The result that's recorded for a page's own content, or for a component's.
pub fn Audit.result_of(self, subject: Subject, check: CheckId) -> Outcome {
  @results.get((subject, check)) else :untested
}

pub fn Audit.has_open_finding(self, subject: Subject, check: CheckId) -> Bool {
  @findings.any((_, finding) => {
    finding.check == check and finding.place.subject() == subject and finding.is_open()
  })
}

pub fn Audit.record(edit self, subject: Subject, check: CheckId, outcome: Outcome) {
  claim if succeeds { @result_of(subject, check) == outcome }
  claim every other: (Subject, CheckId) {
    other == (subject, check) or @results.get(other) == (old @results).get(other)
  }

  if not @checks.has(check) or not is_among(subject, @pages, @components) { fail Refusal.gone }
  if @has_open_finding(subject, check) { fail Refusal.needs_retest }
  if outcome == :untested {
    @results.swap_remove((subject, check))
  } else {
    @results[(subject, check)] = outcome
  }
}

// A finding takes the place of any earlier result, so an old pass can't come back if it's
// withdrawn.
pub fn Audit.log_finding(edit self, check: CheckId, place: Place, fault: Fault) -> FindingId {
  claim if succeeds {
    not (old @findings).has(result) and @findings.get(result) == Finding { check, place, fault }
  }

  // No earlier exception can hide a new fault.
  claim if succeeds {
    every spot: Spot { not @is_waived(result, spot) }
  }

  if not @checks.has(check) or not is_in_sample(place, @pages, @components) { fail Refusal.gone }
  is_repeat = @findings.any((_, other) => {
    other.check == check and other.place == place and is_same_name(other.fault.title, fault.title)
  })

  if is_repeat { fail Refusal.already_logged }

  if place.subject() is some(subject) { @results.swap_remove((subject, check)) }
  id = FindingId(take_id(edit @next_finding))
  @findings[id] = Finding { check, place, fault }
  id
}

pub fn Audit.reword_finding(edit self, id: FindingId, fault: Fault) {
  edit finding = @findings.get(id) else fail Refusal.gone
  finding.fault = fault
}

// The retest that closes a subject's last open fault for a check is also a pass for that check.
internal fn Audit.add_retest(edit self, id: FindingId, retest: Retest) {
  claim succeeds == (old @findings).has(id)
  claim if succeeds {
    @findings[id].retests == (old @findings)[id].retests + [retest]
  }

  claim every other, finding in old @findings { other == id or @findings.get(other) == finding }

  edit finding = @findings.get(id) else fail Refusal.gone
  finding.retests.push(retest)
  check = copy finding.check
  subject = finding.place.subject() else return
  if @has_open_finding(subject, check) {
    @results.swap_remove((subject, check))
  } else {
    @results[(subject, check)] = :passed
  }
}

// This is for a finding that was logged by mistake. It records no pass.
internal fn Audit.withdraw_finding(edit self, id: FindingId) {
  claim identical(@results, old @results)
  claim every other, finding in old @findings { other == id or @findings.get(other) == finding }

  @findings.retain((other, _) => other != id)
}
