// What a retest does to its fault and to the results. book.stet says where one may be made.
part of audit

// The checks for which this is the only fault that's open in a component, or in a page's own
// content. A fault for one page alone has none.
pub fn Audit.last_open_for(self, id: FindingId) -> Set<CheckId> {
  claim every check: CheckId {
    result.has(check)
      == (@findings.get(id) is some(finding)
        and finding.is_open()
        and finding.place.subject() is not none
        and finding.checks.has(check)
        and every other_id, other in @findings {
          other_id == id
            or not other.checks.has(check)
            or other.place != finding.place
            or not other.is_open()
        })
  }

  finding = @findings.get(id) else return Set()
  if not finding.is_open() or finding.place.subject() is none { return Set() }
  finding.checks.filter(check => @findings.all((other_id, other) => {
    other_id == id
      or not other.checks.has(check)
      or other.place != finding.place
      or not other.is_open()
  }))
}

// Closing a check's last open fault leaves it untested there, unless it's one of `passing`.
internal fn Audit.add_retest(edit self, id: FindingId, retest: Retest, passing: [CheckId]) {
  claim succeeds
    == ((old @findings).has(id)
      and (retest.is_fixed or (old self).duplicates_if_reopened(id).is_empty()))
  claim if succeeds {
    @findings[id].retests == (old @findings)[id].retests + [retest]
      and @findings[id] == Finding { ..(old @findings)[id], retests: @findings[id].retests }
  }

  claim every other, finding in old @findings { other == id or @findings.get(other) == finding }
  claim if succeeds { follows_retest(old self, self, id, retest.is_fixed, passing) }

  claim if succeeds and retest.is_fixed and (old @findings)[id].is_open() {
    @pages_when_fixed.get(id) is some(had) and matches_today(old self, id, had)
  }

  if not retest.is_fixed and not @duplicates_if_reopened(id).is_empty() {
    fail Refusal.reopens_duplicate
  }

  last_for = @last_open_for(id)
  passed = passing.filter(check => retest.is_fixed and last_for.has(check))
  prove every check: CheckId {
    passed.has(check) == (retest.is_fixed and passing.has(check) and last_for.has(check))
  }

  finding = @findings.get(id) else fail Refusal.gone
  stays_closed = retest.is_fixed and not finding.is_open()
  if not retest.is_fixed {
    @pages_when_fixed.swap_remove(id)
  } else if not stays_closed {
    @pages_when_fixed[id] = @checks_by_page_today(id)
  }

  if not stays_closed { reset_under(edit @results, finding, passed: passed) }
  @findings[id].retests.push(retest)
  prove if @findings[id].is_open() and not (old @findings)[id].is_open() {
    is_counted_once(self, id)
  }
}

// What a retest does to the results. It leaves a pass for a check only if it closed the fault, no
// other is open for that check in the same place, and she said that the check passes. It touches no
// result for anything else, or for a fault that stays closed.
pub spec fn follows_retest(
  was: Audit,
  now: Audit,
  id: FindingId,
  is_fixed: Bool,
  passing: [CheckId],
) -> Bool {
  retested = was.findings.get(id) else return false
  stays_closed = is_fixed and not retested.is_open()
  every key: (Subject, CheckId) {
    is_last = every other, finding in was.findings {
      other == id
        or not finding.checks.has(key.1)
        or finding.place != retested.place
        or not finding.is_open()
    }

    if key.0.place() != retested.place or not retested.checks.has(key.1) or stays_closed {
      now.results.get(key) == was.results.get(key)
    } else if is_fixed and is_last and passing.has(key.1) {
      now.results.get(key) == :passed
    } else {
      not now.results.has(key)
    }
  }
}
