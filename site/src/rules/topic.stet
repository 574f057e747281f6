// A form is filled in from the book as it was when the form opened, and another tab can change the
// book before it's saved. This file says whether what she saw still stands.
import ./audit { Audit, CheckId, JourneyId, PageId, Spot }
import ./book { Book }
import ./finding { Finding, FindingId }
import ./nesting { ComponentId }

// What a form or a question is about. Whatever that is, it has to be still the same book.
pub type Topic =
  | addition  // Something that isn't in the book yet.
  | storage   // Another book that the browser has stored, and nothing in this one.
  | book      // All of it, which is about to be replaced.
  | cover
  | check(CheckId)
  | page(PageId)
  | component(ComponentId)
  | journey(JourneyId)
  | exception(Spot)
  | findings(Set<FindingId>, Retests)

// What going ahead would do to a retest that another tab has recorded for one of those findings.
pub type Retests =
  // An edit, a merge or a further retest keeps it, so it doesn't stop them.
  | kept
  // Withdrawing would erase it, and a client's file would put a claim after it.
  | overruled
  // So would a claim that she records. But one for a fault that's now fixed is left for the rules
  // to refuse, since they can say why.
  | overruled_if_open

pub fn Topic.still_stands(self, seen: Book, now: Book) -> Bool {
  // With one tab, nothing is ever turned away.
  claim if identical(seen, now) { result }

  (before, after) = (seen.audit, now.audit)
  means_the_same(seen, now) and match self {
    :addition | :storage => true
    :book => seen == now
    :cover | :check(_) => true  // `means_the_same` has compared these whole.
    :page(id) => before.pages.get(id) == after.pages.get(id)
    :component(id) => before.components.get(id) == after.components.get(id)
      and before.pages_holding(id) == after.pages_holding(id)
    :journey(id) => before.journeys.get(id) == after.journeys.get(id)
    :exception(spot) => before.exceptions.get(spot) == after.exceptions.get(spot)
      and keeps_faults_at(spot, before, after)
    :findings(ids, retests) => ids.all(id => is_same_finding(seen, now, id, retests))
  }
}

// Every book numbers its records from 1, so another book is known by its cover, or by a number that
// now has another name. A record that has gone is for the rules to refuse.
pub fn means_the_same(seen: Book, now: Book) -> Bool {
  (before, after) = (seen.audit, now.audit)
  seen.cover == now.cover
    and before.checks.all((id, check) => (after.checks.get(id) else check) == check)
    and before.pages.all((id, page) => (after.pages.get(id) else page).name == page.name)
    and before.components.all((id, part) => (after.components.get(id) else part).name == part.name)
}

// An exception names a fault by its number, which after a merge stands for more than she saw.
fn keeps_faults_at(spot: Spot, before: Audit, after: Audit) -> Bool {
  before.findings.all((id, was) => {
    now = after.findings.get(id) else was
    is_offered = was.place == :shared(spot.component) and was.checks.has(spot.check)
    not is_offered or (now.checks.has(spot.check) and now.also_reported_as == was.also_reported_as)
  })
}

fn is_same_finding(seen: Book, now: Book, id: FindingId, retests: Retests) -> Bool {
  (before, after) = (seen.audit, now.audit)
  must_have_same_retests = match retests {
    :kept => false
    :overruled => true
    :overruled_if_open => after.findings.get(id)?.is_open() != false
  }

  if seen.claims.get(id) != now.claims.get(id) { return false }
  if must_have_same_retests { return before.findings.get(id) == after.findings.get(id) }
  as_logged(before, id) == as_logged(after, id)
}

fn as_logged(audit: Audit, id: FindingId) -> Finding? {
  Finding { ..copy try audit.findings.get(id), retests: [] }
}
