// The auditor's own list of what to check.
part of audit

// The checks in the order of their references, in which 1.4.3 comes before 1.4.10.
pub fn Audit.checklist(self) -> List<CheckId> {
  claim is_permutation(result, @checks.keys())

  @checks.keys().sorted_by(id => text_order.sort_key(@checks[id].code))
}

// Some of the checks, in the checklist's order.
pub fn Audit.in_order(self, checks: Set<CheckId>) -> List<CheckId> {
  claim is_permutation(result, checks.keys())

  checks.keys().sorted_by(id => text_order.sort_key(@checks[id].code))
}

pub fn Audit.save_check(edit self, id: CheckId?, check: Check) -> CheckId {
  claim if succeeds { saves_only(old @checks, @checks, id, result, check) }

  if id is some(given) and not @checks.has(given) { fail Refusal.gone }
  if @checks.any((other, saved) => other != id and is_same_name(saved.code, check.code)) {
    fail Refusal.code_taken
  }

  saved_as = id else CheckId(take_id(edit @next_id))
  @checks[saved_as] = check
  saved_as
}

pub fn Audit.remove_check(edit self, id: CheckId) {
  claim if succeeds { removes_only(old @checks, @checks, id) }

  if @findings.any((_, finding) => finding.checks.has(id)) { fail Refusal.has_findings }
  @results.retain(((_, check), _) => check != id)
  @exceptions.retain((spot, _) => spot.check != id)
  @checks.retain((other, _) => other != id)
}
