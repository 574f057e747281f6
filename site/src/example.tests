// The example's records, by the names that the screens show, for tests that start from it.
import ./rules/audit { JourneyId }

const example = example_book().audit

pub fn check_id(code: Str) -> CheckId { check(example, code) }
pub fn component_id(name: Str) -> ComponentId { component(example, name) }
pub fn page_id(name: Str) -> PageId { page(example, name) }

pub fn journey_id(name: Str) -> JourneyId {
  found = example.journeys.keys().first_where(id => example.journeys[id].name == name)
  found else panic("no such journey")
}

pub fn check_address(code: Str) -> Text { "/checklist/{check_id(code)}" }
pub fn component_address(name: Str) -> Text { "/components/{component_id(name)}" }
pub fn page_address(name: Str) -> Text { "/pages/{page_id(name)}" }
pub fn own_content_address(name: Str) -> Text { "{page_address(name)}?part=own" }

// A component as one page has it.
pub fn part_address(name: Str, on_page: Str) -> Text {
  "{page_address(on_page)}?part={component_id(name)}"
}
