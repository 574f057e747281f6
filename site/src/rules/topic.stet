// A form is filled in from the book as it was when the form opened, and another tab can change the
// book before it's saved. This file says whether what she saw still stands.
import ./audit { Audit, CheckId, JourneyId, PageId, Spot }
import ./book { Book }
import ./finding { Finding, FindingId }
import ./nesting { ComponentId }

// What a form or a question is about.
pub type Topic =
  | addition  // Something that isn't in the book yet.
  | book      // All of it, which is about to be replaced.
  | cover
  | check(CheckId)
  | page(PageId)
  | component(ComponentId)
  | journey(JourneyId)
  | exception(Spot)
  | finding(FindingId)
  | findings(Set<FindingId>)
  | histories(Set<FindingId>)  // Findings with their retests, which it would erase or overrule.
  | new_claim(FindingId)

pub fn Topic.still_stands(self, seen: Book, now: Book) -> Bool {
  // With one tab, nothing is ever turned away.
  claim if identical(seen, now) { result }

  (before, after) = (seen.audit, now.audit)
  means_the_same(seen, now) and match self {
    :addition => true
    :book => seen == now
    :cover | :check(_) => true  // `means_the_same` has compared these whole.
    :page(id) => before.pages.get(id) == after.pages.get(id)
    :component(id) => before.components.get(id) == after.components.get(id)
      and before.pages_holding(id) == after.pages_holding(id)
    :journey(id) => before.journeys.get(id) == after.journeys.get(id)
    :exception(spot) => before.exceptions.get(spot) == after.exceptions.get(spot)
      and keeps_faults_at(spot, before, after)
    :finding(id) => is_same_finding(seen, now, id)
    :findings(ids) => ids.all(id => is_same_finding(seen, now, id))
    :histories(ids) => ids.all(id => has_same_history(seen, now, id))

    // A claim for a fault that's now fixed is for the rules to refuse.
    :new_claim(id) => has_same_history(seen, now, id)
      or (is_same_finding(seen, now, id) and after.findings.get(id)?.is_open() == false)
  }
}

// Every book numbers its records from 1, so another book is known by its cover, or by a number that
// now has another name. A record that has gone is for the rules to refuse.
fn means_the_same(seen: Book, now: Book) -> Bool {
  (before, after) = (seen.audit, now.audit)
  seen.cover == now.cover
    and before.checks.all((id, check) => (after.checks.get(id) else check) == check)
    and before.pages.all((id, page) => (after.pages.get(id) else page).name == page.name)
    and before.components.all((id, part) => (after.components.get(id) else part).name == part.name)
}

// An exception names a fault by its number, which after a merge stands for more than she saw.
fn keeps_faults_at(spot: Spot, before: Audit, after: Audit) -> Bool {
  before.findings.all((id, was) => {
    now = after.findings.get(id) else was
    is_offered = was.place == :shared(spot.component) and was.checks.has(spot.check)
    not is_offered or (now.checks.has(spot.check) and now.also_reported_as == was.also_reported_as)
  })
}

fn has_same_history(seen: Book, now: Book, id: FindingId) -> Bool {
  seen.audit.findings.get(id) == now.audit.findings.get(id)
    and seen.claims.get(id) == now.claims.get(id)
}

fn is_same_finding(seen: Book, now: Book, id: FindingId) -> Bool {
  as_logged(seen.audit, id) == as_logged(now.audit, id)
    and seen.claims.get(id) == now.claims.get(id)
}

// An edit, a merge or a further retest keeps the retests that there are, so they don't stop it.
fn as_logged(audit: Audit, id: FindingId) -> Finding? {
  Finding { ..copy try audit.findings.get(id), retests: [] }
}
