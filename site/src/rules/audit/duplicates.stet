// Keeps a fault from being counted twice.
part of audit

// Whether no page is failed twice, by this finding and by another that says the same of the same
// part.
spec fn is_counted_once(audit: Audit, id: FindingId) -> Bool {
  audit.findings.get(id) is some(finding)
    and every check in finding.checks { is_counted_once_for(audit, id, check) }
}

spec fn is_counted_once_for(audit: Audit, id: FindingId, check: CheckId) -> Bool {
  finding = audit.findings.get(id) else return false
  every other, rival in audit.findings {
    if other != id
        and finding.is_open()
        and rival.is_open()
        and rival.checks.has(check)
        and rival.place.component_id() == finding.place.component_id()
        and is_same_name(finding.fault.title, rival.fault.title) {
      every page: PageId {
        not (audit.occurs_today(id, page) and audit.occurs_today(other, page))
      }
    }
  }
}

// Whether no other open finding for this check is a repeat or a twin of this one.
spec fn stands_alone(
  findings: Map<FindingId, Finding>,
  id: FindingId,
  finding: Finding,
  check: CheckId,
) -> Bool {
  every other, rival in findings {
    other == id
      or not rival.checks.has(check)
      or not (finding.repeats(rival) or finding.overlaps(rival))
  }
}

proof fn alone_is_counted_once(audit: Audit, id: FindingId) {
  require audit.findings.has(id)
  claim every check in audit.findings[id].checks {
    if stands_alone(audit.findings, id, audit.findings[id], check) {
      is_counted_once_for(audit, id, check)
    }
  }
}

// The findings that one would repeat, or be a twin of, if it were edited in this way.
pub fn Audit.rivals_of_edit(
  self,
  id: FindingId,
  checks: [CheckId],
  fault: Fault,
) -> List<FindingId> {
  claim if @findings.get(id) is some(saved) {
    edited = Finding { ..saved, checks: Set.of(checks), fault }
    every other, rival in @findings {
      if other != id and not result.has(other) {
        not edited.repeats(rival)
          and if edited.overlaps(rival) {
            saved.overlaps(rival)
              and every check in checks { saved.checks.has(check) or not rival.checks.has(check) }
          }
      }
    }
  }

  saved = @findings.get(id) else return []
  edited = Finding { ..copy saved, checks: Set.of(checks), fault }
  @findings.keys().filter(other => {
    rival = @findings[other]

    // Two that overlap already, as they may in a file, can be edited until they share more checks.
    is_no_worse = saved.overlaps(rival)
      and checks.all(check => saved.checks.has(check) or not rival.checks.has(check))
    other != id and (edited.repeats(rival) or (edited.overlaps(rival) and not is_no_worse))
  })
}

// The open findings that keep a closed one from being reopened, since it couldn't be logged beside
// them.
pub fn Audit.open_twins(self, id: FindingId) -> List<FindingId> {
  claim every twin in result {
    @findings.get(id) is some(closed)
      and not closed.is_open()
      and @findings.get(twin) is some(rival)
      and rival.is_open()
      and rival.checks.has_any(closed.checks)
      and rival.place.component_id() == closed.place.component_id()
      and is_same_name(closed.fault.title, rival.fault.title)
  }

  claim if result.is_empty() and @findings.get(id) is some(closed) and not closed.is_open() {
    every _, rival in @findings {
      not rival.is_open()
        or not rival.checks.has_any(closed.checks)
        or not is_same_name(closed.fault.title, rival.fault.title)
        or (rival.place != closed.place
          and not (rival.place.component_id() == closed.place.component_id()
            and (rival.place is :shared(_) or closed.place is :shared(_))))
    }
  }

  finding = @findings.get(id) else return []
  if finding.is_open() { return [] }
  reopened = Finding { ..copy finding, retests: [] }
  @open_findings()
    .filter(other => reopened.repeats(@findings[other]) or reopened.overlaps(@findings[other]))
}
