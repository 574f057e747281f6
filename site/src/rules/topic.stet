// A form is filled in from the book as it was when the form opened, and another tab can change the
// book before it's saved. This file says whether what she saw still stands.
import ./audit { Audit, CheckId, JourneyId, PageId, Spot }
import ./book { Book }
import ./finding { FindingId }
import ./nesting { ComponentId }

// What a form is about.
pub type Topic =
  | addition  // Something that isn't in the book yet.
  | cover
  | check(CheckId)
  | page(PageId)
  | component(ComponentId)
  | journey(JourneyId)
  | exception(Spot)
  | finding(FindingId)

pub fn Topic.still_stands(self, seen: Book, now: Book) -> Bool {
  // With one tab, nothing is ever turned away.
  claim if identical(seen, now) { result }

  (before, after) = (seen.audit, now.audit)
  keeps_names(before, after) and match self {
    :addition => true
    :cover => seen.cover == now.cover
    :check(id) => before.checks.get(id) == after.checks.get(id)
    :page(id) => before.pages.get(id) == after.pages.get(id)
    :component(id) => before.components.get(id) == after.components.get(id)
      and before.pages_holding(id) == after.pages_holding(id)
    :journey(id) => before.journeys.get(id) == after.journeys.get(id)
    :exception(spot) => before.exceptions.get(spot) == after.exceptions.get(spot)
    :finding(id) => before.findings.get(id)?.fault == after.findings.get(id)?.fault
      and seen.claims.get(id) == now.claims.get(id)
  }
}

// The forms pick pages and components by name. One that has gone is for the rules to refuse.
fn keeps_names(before: Audit, after: Audit) -> Bool {
  before.pages.all((id, page) => (after.pages.get(id) else page).name == page.name)
    and before.components.all((id, part) => (after.components.get(id) else part).name == part.name)
}
