// Keeps a fault from being counted twice, by finding the duplicates that a change would give it.
// finding.stet says what a repeat and a twin are.
part of audit

// Whether no page is failed twice, by this finding and by another that says the same of the same
// part.
spec fn is_counted_once(audit: Audit, id: FindingId) -> Bool {
  audit.findings.get(id) is some(finding)
    and every check in finding.checks { is_counted_once_for(audit, id, check) }
}

spec fn is_counted_once_for(audit: Audit, id: FindingId, check: CheckId) -> Bool {
  finding = audit.findings.get(id) else return false
  every other_id, other in audit.findings {
    if other_id != id
        and finding.is_open()
        and other.is_open()
        and other.checks.has(check)
        and other.place.component_id() == finding.place.component_id()
        and is_same_name(finding.fault.title, other.fault.title) {
      every page: PageId {
        not (audit.occurs_today(id, page) and audit.occurs_today(other_id, page))
      }
    }
  }
}

// Whether no other open finding for this check is a repeat or a twin of this one.
spec fn stands_alone(
  findings: Map<FindingId, Finding>,
  id: FindingId,
  finding: Finding,
  check: CheckId,
) -> Bool {
  every other_id, other in findings {
    other_id == id
      or not other.checks.has(check)
      or not (finding.repeats(other) or finding.is_twin_of(other))
  }
}

proof fn alone_is_counted_once(audit: Audit, id: FindingId) {
  require audit.findings.has(id)
  claim every check in audit.findings[id].checks {
    if stands_alone(audit.findings, id, audit.findings[id], check) {
      is_counted_once_for(audit, id, check)
    }
  }
}

// The findings that one would repeat, or be a twin of, if it were edited in this way.
pub fn Audit.duplicates_if_edited(
  self,
  id: FindingId,
  checks: [CheckId],
  fault: Fault,
) -> List<FindingId> {
  claim if @findings.get(id) is some(saved) {
    edited = Finding { ..saved, checks: Set.of(checks), fault }
    every other_id, other in @findings {
      if other_id != id and not result.has(other_id) {
        not edited.repeats(other)
          and if edited.is_twin_of(other) {
            saved.is_twin_of(other)
              and every check in checks { saved.checks.has(check) or not other.checks.has(check) }
          }
      }
    }
  }

  saved = @findings.get(id) else return []
  edited = Finding { ..copy saved, checks: Set.of(checks), fault }
  @findings.keys().filter(other_id => {
    other = @findings[other_id]

    // Two that are twins already, as they may in a file, can be edited until they share more
    // checks.
    is_no_worse = saved.is_twin_of(other)
      and checks.all(check => saved.checks.has(check) or not other.checks.has(check))
    other_id != id and (edited.repeats(other) or (edited.is_twin_of(other) and not is_no_worse))
  })
}

// The other findings that the merged fault would repeat, or be a twin of.
pub fn Audit.duplicates_if_merged(self, ids: Set<FindingId>, place: Place) -> List<FindingId> {
  @duplicates_outside(@merged(ids, place), ids)
}

fn Audit.duplicates_outside(self, merged: Finding, ids: Set<FindingId>) -> List<FindingId> {
  claim result.is_empty() == every other_id, other in @findings {
    ids.has(other_id) or not (merged.repeats(other) or merged.is_twin_of(other))
  }

  @findings.keys()
    .filter(other_id => not ids.has(other_id) and merged.duplicates(@findings[other_id]))
}

// The open findings that keep a closed one from being reopened, since it couldn't be logged beside
// them.
pub fn Audit.duplicates_if_reopened(self, id: FindingId) -> List<FindingId> {
  claim every other_id in result {
    @findings.get(id) is some(closed)
      and not closed.is_open()
      and @findings.get(other_id) is some(other)
      and other.is_open()
      and other.checks.has_any(closed.checks)
      and other.place.component_id() == closed.place.component_id()
      and is_same_name(closed.fault.title, other.fault.title)
  }

  claim if result.is_empty() and @findings.get(id) is some(closed) and not closed.is_open() {
    every _, other in @findings {
      not other.is_open()
        or not other.checks.has_any(closed.checks)
        or not is_same_name(closed.fault.title, other.fault.title)
        or (other.place != closed.place
          and not (other.place.component_id() == closed.place.component_id()
            and (other.place is :shared(_) or closed.place is :shared(_))))
    }
  }

  finding = @findings.get(id) else return []
  if finding.is_open() { return [] }
  reopened = Finding { ..copy finding, retests: [] }
  @open_findings().filter(other_id => reopened.duplicates(@findings[other_id]))
}
