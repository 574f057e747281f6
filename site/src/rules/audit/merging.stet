// Several findings that turn out to be one fault.
part of audit

pub fn by_number(ids: Set<FindingId>) -> List<FindingId> { ids.keys().sorted_by(id => Int(id)) }

// The finding that has this number, or that it has been merged into.
pub fn Audit.finding_numbered(self, number: FindingId) -> FindingId? {
  claim every id, finding in @findings {
    (result == id) == (id == number or finding.also_reported_as.has(number))
  }

  claim if result is some(id) { @findings.has(id) }

  if @findings.has(number) { return number }
  @findings.keys().first_where(id => @findings[id].also_reported_as.has(number))
}

// The pages that one of these findings is on, and that the place isn't.
pub fn Audit.left_out(self, ids: Set<FindingId>, place: Place) -> List<PageId> {
  @pages.keys().filter(page => {
    is_covered = match place {
      :page(only) | :local(only, _) => page == only
      :shared(component) => @components_on(page).has(component)
    }

    not is_covered and ids.any(id => @occurs_on(id, page))
  })
}

// The one fault that these findings would become.
fn Audit.merged(self, ids: Set<FindingId>, place: Place, history: [Entry] = []) -> Finding {
  require not ids.is_empty() and ids.all(id => @findings.has(id))

  numbers = by_number(ids)
  parts = numbers.map(id => @findings[id])
  worst = parts.min_by(part => Int(part.fault.severity)) else panic("there's a part")
  details = parts.map(part => part.fault.detail).filter(detail => not detail.is_empty())
  Finding {
    checks: Set.of(parts.flat_map(part => part.checks.keys())),
    place,
    fault: Fault {
      title: parts[0].fault.title,
      severity: worst.fault.severity,
      detail: details.join("\n\n"),
    },
    also_reported_as: Set.of(numbers[1..] + parts.flat_map(part => part.also_reported_as.keys())),
    before_merge: history,
  }
}

// The other findings that the merged fault would repeat, or be a twin of.
pub fn Audit.rivals_of_merge(self, ids: Set<FindingId>, place: Place) -> List<FindingId> {
  merged = @merged(ids, place)
  @findings.keys().filter(other => {
    not ids.has(other) and (merged.repeats(@findings[other]) or merged.overlaps(@findings[other]))
  })
}

// Whether the exception at this spot is to name the merged fault.
fn Audit.spares_merged(self, spot: Spot, ids: Set<FindingId>, place: Place) -> Bool {
  place.component_id() == spot.component
    and ids.any(id => @is_waived(id, spot))
    and not ids.any(id => @reaches(id, spot.page, spot.check))
}

// Returns the number that's kept.
internal fn Audit.merge_findings(
  edit self,
  ids: Set<FindingId>,
  place: Place,
  history: [Entry],
) -> FindingId {
  if not ids.all(id => @findings.has(id)) { fail Refusal.gone }
  if not is_in_sample(place, @pages, @components) { fail Refusal.gone }
  if ids.size < 2 { fail Refusal.too_few }
  if not ids.all(id => @findings[id].is_open()) { fail Refusal.merges_fixed }
  if not @left_out(ids, place).is_empty() { fail Refusal.leaves_out }
  if not @rivals_of_merge(ids, place).is_empty() { fail Refusal.merges_to_twin }

  kept = by_number(ids)[0]
  merged = @merged(ids, place, history: history)
  spared = @exceptions.keys().filter(spot => @spares_merged(spot, ids, place))
  for spot, edit exception in @exceptions {
    exception.waives.retain(named => not ids.has(named))
    if spared.has(spot) { exception.waives.push(kept) }
  }

  erase_under(edit @results, merged)
  @findings.retain((id, _) => id == kept or not ids.has(id))
  @findings[kept] = merged
  kept
}
