// What things are called, on the screen and in exported files.
import ./rules/audit { Audit, CheckId, JourneyId, PageId, Spot, by_number }
import ./rules/finding { Finding, FindingId, Place, Retest }
import ./rules/nesting { ComponentId, Route }

pub fn finding_code(id: FindingId) -> Text { "F{id}" }

// The numbers that have been merged into a finding.
pub fn other_codes(finding: Finding) -> List<Text> {
  by_number(finding.also_reported_as).map(finding_code)
}

// Such as "Also reported as F10 and F11". It's blank unless the finding is a merged one.
pub fn also_reported(finding: Finding) -> Text {
  if not finding.is_merged() { return "" }
  "Also reported as {listed(other_codes(finding))}"
}

pub fn check_name(audit: Audit, id: CheckId) -> Text {
  "{audit.checks[id].code} {audit.checks[id].title}"
}

// In checklist order.
pub fn check_names(audit: Audit, checks: Set<CheckId>) -> Text {
  audit.in_order(checks).map(id => check_name(audit, id)).join("; ")
}

pub fn check_heading(checks: Set<CheckId>) -> Str {
  if checks.size == 1 { "Check" } else { "Checks" }
}

pub fn place_name(audit: Audit, place: Place) -> Text {
  match place {
    :page(page) => "{audit.pages[page].name} (own content)"
    :shared(component) => "{audit.components[component].name}"
    :local(page, component) =>
      "{audit.components[component].name} (only on {audit.pages[page].name})"
  }
}

// Such as "F6 The map has no text alternative, in Route map".
pub fn finding_and_place(audit: Audit, id: FindingId) -> Text {
  finding = audit.findings[id]
  "{finding_code(id)} {finding.fault.title}, in {place_name(audit, finding.place)}"
}

// Such as "F9, in Site footer (only on Home); F10, in Site footer".
pub fn finding_places(audit: Audit, ids: [FindingId]) -> Text {
  ids.map(id => "{finding_code(id)}, in {place_name(audit, audit.findings[id].place)}").join("; ")
}

// Such as "Date picker on Timetables, for 2.1.1 Keyboard".
pub fn spot_name(audit: Audit, spot: Spot) -> Text {
  "{audit.components[spot.component].name} on {audit.pages[spot.page].name}, for {check_name(audit, spot.check)}"
}

pub fn retest_place(retest: Retest) -> Text {
  if retest.page is some(name) { "on {name}" } else { "by itself" }
}

pub fn route_name(audit: Audit, route: Route) -> Text {
  if route.is_empty() { return "Directly on the page" }
  component_names(audit, route).join(" › ")
}

pub fn component_names(audit: Audit, components: [ComponentId]) -> List<Text> {
  components.map(id => "{audit.components[id].name}")
}

pub fn page_names(audit: Audit, pages: [PageId]) -> List<Text> {
  pages.map(id => "{audit.pages[id].name}")
}

// Such as "1.3.1 and 4.1.2 only". It's none unless some of a fault's checks reach the page and some
// don't.
pub fn only_some_shown_checks(audit: Audit, id: FindingId, page: PageId) -> Text? {
  checks = audit.findings[id].checks
  reaching = audit.shown_checks(id, page)
  if reaching.is_empty() or reaching == checks { return none }
  "{listed(audit.in_order(reaching).map(check => "{audit.checks[check].code}"))} only"
}

// Such as "Home", and "Contact us (1.3.1 and 4.1.2 only)".
pub fn shown_page_names(audit: Audit, id: FindingId) -> List<Text> {
  audit.shown_pages(id).map(page => {
    name = audit.pages[page].name
    if only_some_shown_checks(audit, id, page) is some(which) {
      "{name} ({which})"
    } else {
      "{name}"
    }
  })
}

pub fn journey_names(audit: Audit, journeys: [JourneyId]) -> List<Text> {
  journeys.map(id => "{audit.journeys[id].name}")
}

// Such as "5 pages, 2 journeys".
pub fn shown_reach_phrase(audit: Audit, id: FindingId) -> Text {
  pages = audit.shown_pages(id).size.with_noun("page", "pages")
  journeys = audit.shown_journeys(id).size
  if journeys == 0 { pages } else { "{pages}, {journeys.with_noun("journey", "journeys")}" }
}

pub fn listed(names: [Text]) -> Text {
  if names.size < 2 { return names.join("") }
  "{names[..names.size - 1].join(", ")} and {names[names.size - 1]}"
}

expect listed(["A"]) == "A"
expect listed(["A", "B"]) == "A and B"
expect listed(["A", "B", "C"]) == "A, B and C"
