// The untested areas. Each is listed at the place where the testing has to be done, so a component
// is here once, and not once for each page. One is listed even if its page has failed for another
// reason, since fixing that fault wouldn't make the page pass. But a place that has failed a check
// itself isn't listed for it until that fault is gone, and nor is a page on which it has.
import ./audit { Audit, CheckId, PageId, Spot }
import ./finding { Place }
import ./nesting { ComponentId }

pub data Gap { key place: Place, checks: List<CheckId> }

// Whether a page goes by the component's own verdict, with no exception or fault for that page
// alone.
fn is_carried(audit: Audit, spot: Spot) -> Bool {
  claim if audit.components_on(spot.page).has(spot.component) {
    (result and audit.own_verdict(:component(spot.component), spot.check) == :untested)
      == (not audit.exceptions.has(spot) and audit.spot_verdict(spot) == :untested)
  }

  // This looks for such a fault by hand, for speed. Asking for each page's `spot_verdict` would
  // trace every shared fault through the page's components too, which made a large report a third
  // slower. The claim above shows that the answer is the same.
  not audit.exceptions.has(spot) and not audit.findings.any((_, finding) => {
    finding.place is :local(page, component)
      and page == spot.page
      and component == spot.component
      and finding.checks.has(spot.check)
      and finding.is_open()
  })
}

fn is_untested(audit: Audit, place: Place, check: CheckId) -> Bool {
  match place {
    :page(page) => audit.own_verdict(:page(page), check) == :untested
    :shared(component) => {
      audit.own_verdict(:component(component), check) == :untested
        and audit.pages.any((page, _) => {
          audit.components_on(page).has(component)
            and is_carried(audit, Spot { page, component, check })
        })
    }
    :local(page, component) => {
      spot = Spot { page, component, check }
      audit.exceptions.get(spot)?.outcome == :untested and audit.faults_at(spot).is_empty()
    }
  }
}

pub fn gaps(audit: Audit) -> List<Gap> {
  // No failure is listed as untested, and nor is anything that has a result.
  claim every gap in result {
    every check in gap.checks {
      match gap.place {
        :page(page) => audit.own_verdict(:page(page), check) == :untested
        :shared(component) => audit.own_verdict(:component(component), check) == :untested
        :local(page, component) => audit.spot_verdict(Spot { page, component, check }) == :untested
      }
    }
  }

  claim every gap in result {
    every check in gap.checks { is_untested(audit, gap.place, check) }
  }

  claim result.all_distinct(gap => gap.place)
  claim every place: Place {
    every check, _ in audit.checks {
      if all_places(audit).has(place) and is_untested(audit, place, check) {
        any gap in result { gap.place == place and gap.checks.has(check) }
      }
    }
  }

  checklist = audit.checklist()
  all_places(audit)
    .map(place => Gap {
      place,
      checks: checklist.filter(check => is_untested(audit, place, check)),
    })
    .filter(gap => not gap.checks.is_empty())
}

fn all_places(audit: Audit) -> List<Place> {
  claim result.all_distinct(place => place)
  claim every component, _ in audit.components { result.has(:shared(component)) }
  claim every page, _ in audit.pages { result.has(:page(page)) }
  claim every spot, _ in audit.exceptions { result.has(:local(spot.page, spot.component)) }

  components = audit.components.keys().map(component => Place.shared(component))
  pages = audit.pages.keys().map(page => Place.page(page))
  excepted = audit.exceptions.keys().map(spot => Place.local(spot.page, spot.component))
  Set.of(components + pages + excepted).keys()
}

// The pages that can't pass until this gap is closed.
pub fn Gap.pages(self, audit: Audit) -> List<PageId> {
  claim every page: PageId {
    result.has(page) == match @place {
      :page(only) | :local(only, _) => page == only
      :shared(component) => audit.components_on(page).has(component)
        and any check in @checks { is_carried(audit, Spot { page, component, check }) }
    }
  }

  match @place {
    :page(page) | :local(page, _) => [page]
    :shared(component) => audit.pages_with(component).filter(page => {
      @checks.any(check => is_carried(audit, Spot { page, component, check }))
    })
  }
}

// A component is listed for a check only if it's untested for it on one of the pages that are
// listed, and a page only if the component is untested there for one of the checks.
pub proof fn nothing_known_is_listed(audit: Audit, gap: Gap, component: ComponentId) {
  require gaps(audit) returns _ and gap.pages(audit) returns _
  require gaps(audit).has(gap) and gap.place.component_id() == component
  claim every check in gap.checks {
    any page in gap.pages(audit) {
      audit.spot_verdict(Spot { page, component, check }) == :untested
    }
  }

  claim every page in gap.pages(audit) {
    any check in gap.checks {
      audit.spot_verdict(Spot { page, component, check }) == :untested
    }
  }

  prove every check in gap.checks { is_untested(audit, gap.place, check) }
}

// A page's own content that's untested for a check is listed, under that page and that check.
pub proof fn no_page_goes_unlisted(audit: Audit, page: PageId, check: CheckId) {
  require audit.pages.has(page) and audit.checks.has(check)
  require gaps(audit) returns _ and all_places(audit) returns _
  require audit.own_verdict(:page(page), check) == :untested
  claim any gap in gaps(audit) { gap.place == :page(page) and gap.checks.has(check) }

  prove is_untested(audit, :page(page), check)
}

// So is a component that's untested on a page, whatever the page's verdict. It's under its
// exception there if it has one, and otherwise under its own name, with that page among those that
// it holds up.
pub proof fn no_component_goes_unlisted(audit: Audit, spot: Spot) {
  require audit.checks.has(spot.check) and audit.components_on(spot.page).has(spot.component)
  require gaps(audit) returns _ and all_places(audit) returns _
  require audit.spot_verdict(spot) == :untested

  spec place = if audit.exceptions.has(spot) {
    Place.local(spot.page, spot.component)
  } else {
    Place.shared(spot.component)
  }

  claim any gap in gaps(audit) {
    gap.place == place and gap.checks.has(spot.check) and gap.pages(audit).has(spot.page)
  }

  prove is_untested(audit, place, spot.check)
}

// Wherever a page is untested for a check, the list says so, and names that page.
pub proof fn no_gap_goes_unlisted(audit: Audit, page: PageId, check: CheckId) {
  require audit.pages.has(page) and audit.checks.has(check)
  require gaps(audit) returns _ and all_places(audit) returns _
  require audit.verdict(page, check) == :untested
  claim any gap in gaps(audit) { gap.checks.has(check) and gap.pages(audit).has(page) }

  if audit.result_of(:page(page), check) == :untested {
    no_page_goes_unlisted(audit, page, check)
  } else if audit.components_on(page)
        .first_where(component => audit.result_at(Spot { page, component, check }) == :untested)
      is some(component) {
    no_component_goes_unlisted(audit, Spot { page, component, check })
  }
}
