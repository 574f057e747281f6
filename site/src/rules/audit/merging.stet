// Several findings that turn out to be one fault.
part of audit

pub fn by_number(ids: Set<FindingId>) -> List<FindingId> {
  claim result.size == ids.size and result.all_distinct(id => id)
  claim every id: FindingId { result.has(id) == ids.has(id) }
  claim ids.is_empty() or is_lowest(result[0], ids)

  ids.keys().sorted_by(id => Int(id))
}

spec fn is_lowest(kept: FindingId, ids: Set<FindingId>) -> Bool {
  ids.has(kept) and every id in ids { Int(kept) <= Int(id) }
}

// Whether the place is on this page, whatever exceptions there are.
spec fn lies_on(audit: Audit, place: Place, page: PageId) -> Bool {
  place.page_id() == page
    or (place is :shared(component) and audit.components_on(page).has(component))
}

// Whether `merged` has all the checks and numbers of these findings, and no others, along with the
// title of the one that's kept and the worst severity.
spec fn sums_up(audit: Audit, ids: Set<FindingId>, kept: FindingId, merged: Finding) -> Bool {
  merged.is_open()
    and merged.fault.title == audit.findings[kept].fault.title
    and (any id in ids { merged.fault.severity == audit.findings[id].fault.severity })
    and (every id in ids {
      Int(merged.fault.severity) <= Int(audit.findings[id].fault.severity)
    })
    and (every check: CheckId {
      merged.checks.has(check) == any id in ids { audit.findings[id].checks.has(check) }
    })
    and every number: FindingId {
      merged.also_reported_as.has(number)
        == ((number != kept and ids.has(number))
          or any id in ids { audit.findings[id].also_reported_as.has(number) })
    }
}

// The finding that has this number, or that it has been merged into.
pub fn Audit.finding_numbered(self, number: FindingId) -> FindingId? {
  claim every id, finding in @findings {
    (result == id) == (id == number or finding.also_reported_as.has(number))
  }

  claim if result is some(id) { @findings.has(id) }

  if @findings.has(number) { return number }
  @findings.keys().first_where(id => @findings[id].also_reported_as.has(number))
}

// The pages that one of these findings is on, and that the place isn't.
pub fn Audit.left_out(self, ids: Set<FindingId>, place: Place) -> List<PageId> {
  claim every page: PageId {
    result.has(page)
      == (not lies_on(self, place, page) and any id in ids { @occurs_today(id, page) })
  }

  @pages.keys().filter(page => {
    is_covered = match place {
      :page(only) | :local(only, _) => page == only
      :shared(component) => @components_on(page).has(component)
    }

    not is_covered and ids.any(id => @occurs_today(id, page))
  })
}

// The one fault that these findings would become.
fn Audit.merged(self, ids: Set<FindingId>, place: Place, history: [Entry] = []) -> Finding {
  require not ids.is_empty() and ids.all(id => @findings.has(id))
  claim sums_up(self, ids, by_number(ids)[0], result)
  claim result.place == place and result.retests.is_empty() and result.before_merge == history

  numbers = by_number(ids)
  worst = numbers.min_by(id => Int(@findings[id].fault.severity)) else panic("there's one")
  prove ids.has(worst)
  details = numbers.map(id => @findings[id].fault.detail).filter(detail => not detail.is_empty())
  var checks = Set<CheckId>(), also_reported_as = Set<FindingId>()
  for id in ids {
    invariant every check: CheckId {
      checks.has(check)
        == any done in ids { not _rest.has(done) and @findings[done].checks.has(check) }
    }

    invariant every number: FindingId {
      also_reported_as.has(number)
        == ((number != numbers[0] and ids.has(number) and not _rest.has(number))
          or any done in ids {
            not _rest.has(done) and @findings[done].also_reported_as.has(number)
          })
    }

    checks.add_all(@findings[id].checks)
    also_reported_as.add_all(@findings[id].also_reported_as)
    if id != numbers[0] { also_reported_as.add(id) }
  }

  Finding {
    checks,
    place,
    fault: Fault {
      title: @findings[numbers[0]].fault.title,
      severity: @findings[worst].fault.severity,
      detail: details.join("\n\n"),
    },
    also_reported_as,
    before_merge: history,
  }
}

// The exceptions that are to name the merged fault.
fn Audit.spared_by_merge(self, ids: Set<FindingId>, place: Place) -> List<Spot> {
  claim every spot: Spot { result.has(spot) == spares(self, spot, ids, place) }

  @exceptions.keys().filter(spot => {
    place.component_id() == spot.component
      and ids.any(id => @is_waived(id, spot))
      and not ids.any(id => @reaches_today(id, spot.page, spot.check))
  })
}

spec fn spares(audit: Audit, spot: Spot, ids: Set<FindingId>, place: Place) -> Bool {
  opaque
  place.component_id() == spot.component
    and (any id in ids { audit.is_waived(id, spot) })
    and every id in ids { not audit.reaches_today(id, spot.page, spot.check) }
}

// Afterwards the `spared` exceptions name `kept`, and none names any other of `ids`.
fn rename_merged(
  edit exceptions: Map<Spot, Exception>,
  ids: Set<FindingId>,
  kept: FindingId,
  spared: [Spot],
) {
  claim differ_only_in_names(old exceptions, exceptions)
  claim every spot, exception in exceptions {
    every named: FindingId {
      exception.waives.has(named)
        == ((named == kept and spared.has(spot))
          or (not ids.has(named) and (old exceptions)[spot].waives.has(named)))
    }
  }

  for spot, edit exception in exceptions {
    exception.waives.retain(named => not ids.has(named))
    if spared.has(spot) { exception.waives.push(kept) }
  }
}

fn replace_all(
  edit findings: Map<FindingId, Finding>,
  ids: Set<FindingId>,
  kept: FindingId,
  merged: Finding,
) {
  claim findings.has(kept) and identical(findings[kept], merged)
  claim every id: FindingId {
    id == kept
      or if ids.has(id) {
        not findings.has(id)
      } else {
        identical(findings.get(id), (old findings).get(id))
      }
  }

  findings.retain((id, _) => id == kept or not ids.has(id))
  findings[kept] = merged
}

// What a merge does to the findings, the results and the exceptions. It changes nothing else.
pub spec fn follows_merge(
  was: Audit,
  now: Audit,
  ids: Set<FindingId>,
  place: Place,
  kept: FindingId,
) -> Bool {
  merged = now.findings.get(kept) else return false
  is_lowest(kept, ids)
    and (every id in ids { was.findings.has(id) and was.findings[id].is_open() })
    and merged.place == place
    and sums_up(was, ids, kept, merged)
    and (every id in ids {
      every page: PageId { lies_on(was, place, page) or not was.occurs_today(id, page) }
    })
    and (every id: FindingId {
      id == kept
        or if ids.has(id) {
          not now.findings.has(id)
        } else {
          identical(now.findings.get(id), was.findings.get(id))
        }
    })
    and (every key: (Subject, CheckId) {
      if key.0.place() == place and merged.checks.has(key.1) {
        not now.results.has(key)
      } else {
        now.results.get(key) == was.results.get(key)
      }
    })
    and differ_only_in_names(was.exceptions, now.exceptions)
    and (every spot: Spot { now.is_waived(kept, spot) == spares(was, spot, ids, place) })
    and (every id: FindingId {
      ids.has(id) or every spot: Spot { now.is_waived(id, spot) == was.is_waived(id, spot) }
    })
    and identical(now.checks, was.checks)
    and identical(now.components, was.components)
    and identical(now.pages, was.pages)
    and identical(now.journeys, was.journeys)
}

// The merged fault's checks are in the book, and its numbers are no other finding's.
proof fn sum_fits_in(audit: Audit, ids: Set<FindingId>, kept: FindingId, merged: Finding) {
  require ids.has(kept) and every id in ids { audit.findings.has(id) }
  require sums_up(audit, ids, kept, merged)
  claim not merged.checks.is_empty() and every check in merged.checks { audit.checks.has(check) }
  claim every number in merged.also_reported_as {
    Int(number) < audit.next_finding and number != kept
  }

  claim every number in merged.also_reported_as {
    ids.has(number) or not audit.findings.has(number)
  }

  claim every other_id, other in audit.findings {
    ids.has(other_id)
      or every number in merged.also_reported_as { not other.also_reported_as.has(number) }
  }

  prove every id in ids { not audit.findings[id].checks.is_empty() }
  prove merged.checks.has(audit.findings[kept].checks.keys()[0])
  prove every id in ids {
    Int(id) < audit.next_finding and every number in audit.findings[id].also_reported_as {
      Int(number) < audit.next_finding and not audit.findings.has(number)
    }
  }

  prove every id in ids {
    every other_id, other in audit.findings {
      not other.also_reported_as.has(id)
        and (other_id == id or every number in audit.findings[id].also_reported_as {
          not other.also_reported_as.has(number)
        })
    }
  }
}

// Returns the number that's kept.
internal fn Audit.merge_findings(
  edit self,
  ids: Set<FindingId>,
  place: Place,
  history: [Entry],
) -> FindingId {
  claim if succeeds { follows_merge(old self, self, ids, place, result) }
  claim if succeeds { is_counted_once(self, result) }
  claim if succeeds { @findings[result].before_merge == history }

  if not ids.all(id => @findings.has(id)) { fail Refusal.gone }
  if not is_in_sample(place, @pages, @components) { fail Refusal.gone }
  if ids.size < 2 { fail Refusal.too_few }
  if not ids.all(id => @findings[id].is_open()) { fail Refusal.merges_fixed }
  if not @left_out(ids, place).is_empty() { fail Refusal.leaves_out }
  merged = @merged(ids, place, history: history)
  if not @duplicates_outside(merged, ids).is_empty() { fail Refusal.merges_to_duplicate }

  kept = by_number(ids)[0]
  proof sum_fits_in(self, ids, kept, merged)
  spared = @spared_by_merge(ids, place)
  rename_merged(edit @exceptions, ids, kept, spared)
  reset_under(edit @results, merged)
  replace_all(edit @findings, ids, kept, merged)
  prove every other_id, other in @findings {
    other_id == kept or not (merged.repeats(other) or merged.is_twin_of(other))
  }

  prove every check in merged.checks { stands_alone(@findings, kept, @findings[kept], check) }
  proof alone_is_counted_once(self, kept)
  kept
}
