// The untested areas. Each is listed at the place where the testing has to be done, so a component
// is here once, and not once for each page. One is listed even if its page has failed for another
// reason, since fixing that fault wouldn't make the page pass.
import ./audit { Audit, CheckId, PageId, Spot }
import ./finding { Place }

pub data Gap { key place: Place, checks: List<CheckId> }

fn is_untested(audit: Audit, place: Place, check: CheckId) -> Bool {
  match place {
    :page(page) => audit.own_verdict(:page(page), check) == :untested
    :shared(component) => {
      audit.own_verdict(:component(component), check) == :untested
        and audit.pages.any((page, _) => {
          not audit.exceptions.has(Spot { page, component, check })
            and audit.components_on(page).has(component)
        })
    }
    :local(page, component) => {
      audit.exceptions.get(Spot { page, component, check })?.outcome == :untested
    }
  }
}

pub fn gaps(audit: Audit) -> List<Gap> {
  // No failure is listed as untested, and nor is anything that has a result.
  claim every gap in result {
    every check in gap.checks {
      match gap.place {
        :page(page) => audit.own_verdict(:page(page), check) == :untested
        :shared(component) => audit.own_verdict(:component(component), check) == :untested
        :local(page, component) => audit.result_at(Spot { page, component, check }) == :untested
      }
    }
  }

  var places = audit.components.keys().map(component => Place.shared(component))
  for page, _ in audit.pages { places.push(:page(page)) }
  for spot, _ in audit.exceptions { places.push(:local(spot.page, spot.component)) }

  checklist = audit.checklist()
  Set.of(places)
    .map(place => Gap {
      place,
      checks: checklist.filter(check => is_untested(audit, place, check)),
    })
    .filter(gap => not gap.checks.is_empty())
}

// The pages that can't pass until this gap is closed.
pub fn Gap.pages(self, audit: Audit) -> List<PageId> {
  match @place {
    :page(page) | :local(page, _) => [page]
    :shared(component) => audit.pages_with(component).filter(page => {
      @checks.any(check => not audit.exceptions.has(Spot { page, component, check }))
    })
  }
}
