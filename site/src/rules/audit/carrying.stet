// How a component's results and faults reach the pages that use it, and the exceptions to that.
part of audit

// The result for a component on one page: its exception's if there's one, and otherwise its own.
pub fn Audit.result_at(self, spot: Spot) -> Outcome {
  claim match @exceptions.get(spot) {
    some(exception) => result == exception.outcome
    none => result == (@results.get((:component(spot.component), spot.check)) else :untested)
  }

  exception = @exceptions.get(spot) else return @result_of(:component(spot.component), spot.check)
  exception.outcome
}

pub fn Audit.is_waived(self, id: FindingId, spot: Spot) -> Bool {
  claim result == (@exceptions.get(spot) is some(exception) and exception.waives.has(id))

  exception = @exceptions.get(spot) else return false
  exception.waives.has(id)
}

// Whether a fault gets to a page for one check. That doesn't depend on whether it's still open.
pub fn Audit.reaches_today(self, id: FindingId, page: PageId, check: CheckId) -> Bool {
  finding = @findings.get(id) else return false
  finding.checks.has(check) and match finding.place {
    :page(only) | :local(only, _) => page == only
    :shared(component) =>
      @components_on(page).has(component) and not @is_waived(id, Spot { page, component, check })
  }
}

// Whether today's sample puts a fault on a page, which it does while any check reaches it.
pub fn Audit.occurs_today(self, id: FindingId, page: PageId) -> Bool {
  claim result
    == (@findings.get(id) is some(finding)
      and any check in finding.checks { @reaches_today(id, page, check) })

  // A fault is never put on a page that has nothing to do with it.
  claim if result {
    @findings.get(id) is some(finding) and match finding.place {
      :page(only) | :local(only, _) => page == only
      :shared(component) =>
        @pages.get(page) is some(found) and all_within(@components, found.parts).has(component)
    }
  }

  claim if @findings.get(id)?.place.page_id() == page { result }

  finding = @findings.get(id) else return false
  match finding.place {
    :page(only) | :local(only, _) => page == only
    :shared(component) => {
      @components_on(page).has(component)
        and finding.checks.any(check => not @is_waived(id, Spot { page, component, check }))
    }
  }
}

// Where today's sample puts a fault, even a fixed one, and so where it can be retested.
pub fn Audit.pages_today(self, id: FindingId) -> List<PageId> {
  claim every page: PageId { result.has(page) == @occurs_today(id, page) }
  claim result.all_distinct(page => page)
  claim if @findings.get(id) is some(finding) {
    every page: PageId {
      result.has(page) == match finding.place {
        :page(only) | :local(only, _) => page == only
        :shared(component) => @pages.get(page) is some(found)
          and all_within(@components, found.parts).has(component)
          and any check in finding.checks {
            not (@exceptions.get(Spot { page, component, check }) is some(exception)
              and exception.waives.has(id))
          }
      }
    }
  }

  @pages.keys().filter(page => @occurs_today(id, page))
}

// Whether a shared fault's component has an exception for any of its checks on this page, while a
// page without one has the fault. A fix that's seen here then says nothing about that other page.
pub spec fn is_odd_one_out(audit: Audit, id: FindingId, page: PageId) -> Bool {
  finding = audit.findings.get(id) else return false
  :shared(component) = finding.place else return false
  (any check in finding.checks { audit.exceptions.has(Spot { page, component, check }) })
    and any other, _ in audit.pages {
      audit.occurs_today(id, other) and every check in finding.checks {
        not audit.exceptions.has(Spot { page: other, component, check })
      }
    }
}

// Those of today's pages on which a retest can close a fault.
pub fn Audit.closing_pages(self, id: FindingId) -> List<PageId> {
  claim every page: PageId {
    result.has(page) == (@occurs_today(id, page) and not is_odd_one_out(self, id, page))
  }

  claim result.is_empty() == @pages_today(id).is_empty()

  pages = @pages_today(id)
  finding = @findings.get(id) else return pages
  :shared(component) = finding.place else return pages
  plain = pages.filter(page => {
    finding.checks.all(check => not @exceptions.has(Spot { page, component, check }))
  })

  if plain.is_empty() { return pages }
  prove pages.has(plain[0]) and @pages.has(plain[0]) and @occurs_today(id, plain[0])
  prove every page in pages {
    plain.has(page)
      == every check in finding.checks { not @exceptions.has(Spot { page, component, check }) }
  }

  prove every page in plain { not is_odd_one_out(self, id, page) }
  prove every page in pages { plain.has(page) or is_odd_one_out(self, id, page) }
  plain
}

pub fn Audit.make_exception(edit self, spot: Spot, exception: Exception) {
  claim if succeeds { @exceptions.get(spot) == exception }
  claim every other: Spot {
    other == spot or @exceptions.get(other) == (old @exceptions).get(other)
  }

  claim identical(@results, old @results)

  if not @checks.has(spot.check) or not @components.has(spot.component) { fail Refusal.gone }
  if not @components_on(spot.page).has(spot.component) { fail Refusal.gone }
  if not exception.waives.all(id => @findings.has(id)) { fail Refusal.gone }
  @exceptions[spot] = exception
}

pub fn Audit.remove_exception(edit self, spot: Spot) {
  claim not @exceptions.has(spot)
  claim every other, _ in old @exceptions { other == spot or @exceptions.has(other) }

  @exceptions.retain((other, _) => other != spot)
}

// Whether these are the same exceptions, apart from which faults they name.
spec fn differ_only_in_names(was: Map<Spot, Exception>, now: Map<Spot, Exception>) -> Bool {
  (every spot: Spot { now.has(spot) == was.has(spot) }) and every spot, exception in now {
    exception == Exception { ..was[spot], waives: exception.waives }
  }
}

// An exception goes when its component leaves the page, so it can't hide a fault if that returns.
fn drop_strays(
  edit exceptions: Map<Spot, Exception>,
  pages: Map<PageId, Page>,
  components: Components,
) {
  claim every spot, exception in exceptions {
    (old exceptions).get(spot) == exception
      and pages.has(spot.page)
      and components.has(spot.component)
  }

  claim every spot, _ in old exceptions {
    if pages.get(spot.page) is some(page) and components.has(spot.component) {
      exceptions.has(spot) == all_within(components, page.parts).has(spot.component)
    }
  }

  exceptions.retain((spot, _) => {
    page = pages.get(spot.page) else return false
    components.has(spot.component) and all_within(components, page.parts).has(spot.component)
  })
}
