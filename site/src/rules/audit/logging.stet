// Logging a fault, editing it, and withdrawing one that was a mistake.
part of audit

// A finding takes the place of any earlier result, so an old pass can't come back if it's
// withdrawn.
pub fn Audit.log_finding(edit self, checks: [CheckId], place: Place, fault: Fault) -> FindingId {
  claim if succeeds {
    not (old @findings).has(result)
      and @findings.get(result) == Finding { checks: Set.of(checks), place, fault }
  }

  claim every key, _ in old @results {
    @results.has(key) or (key.0.place() == place and checks.has(key.1))
  }

  claim if succeeds { @findings.size == old @findings.size + 1 }
  claim if succeeds { Int(result) >= old @next_finding }

  claim if succeeds { is_counted_once(self, result) }

  // No earlier exception can hide a new fault.
  claim if succeeds {
    every spot: Spot { not @is_waived(result, spot) }
  }

  if checks.is_empty() { fail Refusal.no_checks }
  if not checks.all(check => @checks.has(check)) { fail Refusal.gone }
  if not is_in_sample(place, @pages, @components) { fail Refusal.gone }
  finding = Finding { checks: Set.of(checks), place, fault }
  if @findings.any((_, other) => finding.repeats(other)) { fail Refusal.makes_repeat }
  if @findings.any((_, other) => finding.is_twin_of(other)) { fail Refusal.makes_twin }

  id = FindingId(take_id(edit @next_finding))
  reset_under(edit @results, finding)
  @findings[id] = finding
  id
}

// Adding a check is like logging the fault for it, and taking one off is like withdrawing it.
pub fn Audit.edit_finding(edit self, id: FindingId, checks: [CheckId], fault: Fault) {
  spec was = (old @findings)[id]
  claim if succeeds {
    @findings[id] == Finding { ..was, checks: Set.of(checks), fault }
  }

  claim if succeeds and not was.is_open() { @findings[id].checks == was.checks }
  claim if succeeds and not is_same_name(fault.title, was.fault.title) { is_counted_once(self, id) }
  claim every other_id, finding in old @findings {
    other_id == id or @findings.get(other_id) == finding
  }

  // An added check has no twin, no earlier exception covers it, and only its result is erased.
  claim if succeeds {
    every check in checks {
      was.checks.has(check) or is_counted_once_for(self, id, check)
    }
  }

  claim if succeeds {
    every spot: Spot {
      @is_waived(id, spot)
        == ((old self).is_waived(id, spot) and was.checks.has(spot.check) == checks.has(spot.check))
    }
  }

  claim every other_id: FindingId {
    other_id == id or every spot: Spot {
      @is_waived(other_id, spot) == (old self).is_waived(other_id, spot)
    }
  }

  claim every key, _ in old @results {
    @results.has(key)
      or (key.0.place() == was.place and checks.has(key.1) and not was.checks.has(key.1))
  }

  saved = copy (@findings.get(id) else fail Refusal.gone)
  if checks.is_empty() { fail Refusal.no_checks }
  if not checks.all(check => @checks.has(check)) { fail Refusal.gone }
  edited = Finding { ..copy saved, checks: Set.of(checks), fault }
  if not saved.is_open() and edited.checks != saved.checks { fail Refusal.checks_settled }
  duplicates = @duplicates_if_edited(id, checks, fault)
  if duplicates.any(other_id => edited.repeats(@findings[other_id])) { fail Refusal.makes_repeat }
  if not duplicates.is_empty() { fail Refusal.makes_twin }
  prove every other_id, other in @findings { other_id == id or not edited.repeats(other) }
  prove every check in checks {
    (saved.checks.has(check) and is_same_name(fault.title, saved.fault.title))
      or stands_alone(@findings, id, edited, check)
  }

  if saved.is_open() { reset_under(edit @results, edited) }
  stop_naming(edit @exceptions, id, saved.checks, edited.checks)
  @findings[id] = edited
  proof alone_is_counted_once(self, id)
}

// Takes a fault's name out of the exceptions for the checks that it has gained or lost.
fn stop_naming(
  edit exceptions: Map<Spot, Exception>,
  id: FindingId,
  before: Set<CheckId>,
  after: Set<CheckId>,
) {
  claim differ_only_in_names(old exceptions, exceptions)
  claim every spot, exception in exceptions {
    every named: FindingId {
      exception.waives.has(named)
        == ((old exceptions)[spot].waives.has(named)
          and (named != id or before.has(spot.check) == after.has(spot.check)))
    }
  }

  for spot, edit exception in exceptions {
    if before.has(spot.check) != after.has(spot.check) {
      exception.waives.retain(named => named != id)
    }
  }
}

// This is for a finding that was logged by mistake. It records no pass.
internal fn Audit.withdraw_finding(edit self, id: FindingId) {
  claim identical(@results, old @results) and not @findings.has(id)
  claim every other, finding in old @findings { other == id or @findings.get(other) == finding }

  @findings.retain((other, _) => other != id)
  @pages_when_fixed.swap_remove(id)
}
