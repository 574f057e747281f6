// A fault, and what has been done about it since it was found.
import json { Json }
import time
import ./audit { CheckId, PageId, Subject }
import ./name { Name, is_same_name }
import ./nesting { ComponentId }

pub type FindingId = distinct Int

pub table Severity | label: Str {
  critical         | "Critical"
  serious          | "Serious"
  moderate         | "Moderate"
  minor            | "Minor"
}

pub type Place =
  | page(PageId)                // The fault is in a page's own content.
  | shared(ComponentId)         // It's in a component, wherever that's used.
  | local(PageId, ComponentId)  // It's in a component, but only on this page.

pub data Fault is Json { title: Name, severity: Severity = :serious, detail: Text = "" }

pub data Finding {
  checks: Set<CheckId>,
  place: Place,
  fault: Fault,
  retests: List<Retest> = [],
  also_reported_as: Set<FindingId> = Set(),  // The numbers of those that were merged into it.
  // Their history and its own, up to the merge. It's kept apart from `retests`, so that whatever
  // its dates are, it can't close the fault.
  before_merge: List<Entry> = [],
}

pub Finding is Json {
  version = 2
  fn upgrade(take old: FindingV1) -> Finding {
    Finding {
      checks: Set.of([old.check]),
      place: old.place,
      fault: old.fault,
      retests: old.retests,
    }
  }
}

// A finding as it was saved when it had just one check.
data FindingV1 { check: CheckId, place: Place, fault: Fault, retests: List<Retest> = [] }
pub FindingV1 is Json

// The client's word that a fault has been fixed. If it stayed waiting through a merge, `made_for`
// is the number that it was about.
pub data Claim is Json { day: time.Date, note: Text = "", made_for: FindingId? = none }

// `page` is the name that the page had that day, or none if the component was tested by itself.
pub data Retest is Json {
  day: time.Date,
  page: Text?,
  is_fixed: Bool,
  note: Text = "",
  answers: Claim? = none,
}

pub type Event = claimed(Claim) | retested(Retest)

// One line of a history, with the number that the fault had then.
pub data Entry is Json { number: FindingId, event: Event }

pub fn Claim.entry(self, id: FindingId) -> Entry {
  Entry { number: @made_for else id, event: :claimed(self) }
}

pub fn Entry.day(self) -> time.Date {
  match @event {
    :claimed(statement) => statement.day
    :retested(retest) => retest.day
  }
}

// Its claims and retests, apart from any claim that's waiting.
pub fn Finding.past(self, id: FindingId) -> List<Entry> {
  var entries = copy @before_merge
  for retest in @retests {
    if retest.answers is some(statement) { entries.push(statement.entry(id)) }
    entries.push(Entry { number: id, event: :retested(Retest { ..copy retest, answers: none }) })
  }

  entries
}

pub fn Finding.is_open(self) -> Bool {
  claim result == (@retests.is_empty() or not @retests[@retests.size - 1].is_fixed)

  latest = @retests.last() else return true
  not latest.is_fixed
}

pub fn Finding.is_merged(self) -> Bool { not @also_reported_as.is_empty() }

// A fault can be in the book twice in two ways, as a repeat or as a twin. Either is a duplicate.
pub fn Finding.duplicates(self, other: Finding) -> Bool { @repeats(other) or @is_twin_of(other) }

// A repeat has the same title and place, and shares a check, whether or not either is fixed.
pub fn Finding.repeats(self, other: Finding) -> Bool {
  @place == other.place
    and @checks.has_any(other.checks)
    and is_same_name(@fault.title, other.fault.title)
}

// Twins are one fault that's open both for every page and for one alone. Once either is fixed the
// other may be logged, since a fault can come back on fewer pages, or on more.
pub fn Finding.is_twin_of(self, other: Finding) -> Bool {
  is_within = match (@place, other.place) {
    (:shared(everywhere), :local(_, here)) | (:local(_, here), :shared(everywhere)) =>
      here == everywhere
    else => false
  }

  is_within
    and @checks.has_any(other.checks)
    and @is_open()
    and other.is_open()
    and is_same_name(@fault.title, other.fault.title)
}

// The page or component whose own result the fault stands in for. A local fault has none, since it
// says nothing about its component elsewhere.
pub fn Place.subject(self) -> Subject? {
  match self {
    :page(page) => Subject.page(page)
    :shared(component) => Subject.component(component)
    :local(_, _) => none
  }
}

pub fn Place.page_id(self) -> PageId? {
  match self {
    :page(page) | :local(page, _) => page
    :shared(_) => none
  }
}

pub fn Place.component_id(self) -> ComponentId? {
  match self {
    :shared(component) | :local(_, component) => component
    :page(_) => none
  }
}
