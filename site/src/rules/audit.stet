// All that the auditor has recorded. Other modules can read it, and can change it only through the
// methods in this module's parts, which leave it as it was when they refuse.
//
// A fault has two kinds of pages. A name that ends in `today` goes by today's sample, even for a
// fixed fault, and every verdict and retest goes by those. A name with `shown` in it is for the
// screens and the CSV, and differs only for a fixed fault, which keeps its `pages_when_fixed`.
import json { Json }
import extra/text_order
import ./finding { Entry, Fault, Finding, FindingId, Place, Retest }
import ./name { Name, is_same_name }
import ./nesting { Component, ComponentId, Components, all_within, has_each_once, has_no_loop }
import ./refusal { Refusal }
import ./verdict { Verdict, combine }

part audit/carrying, audit/checklist, audit/duplicates, audit/logging, audit/merging
part audit/results, audit/retesting, audit/sample, audit/showing, audit/verdicts

pub type CheckId = distinct Int
pub type PageId = distinct Int
pub type JourneyId = distinct Int

pub data Check is Json { code: Name, title: Name }

// `parts` has only the components that the page holds directly.
pub data Page is Json { name: Name, address: Text = "", parts: List<ComponentId> = [] }

pub data Step is Json { page: PageId, action: Text = "" }
pub data Journey is Json { name: Name, steps: List<Step> = [] }

// What's tested. Each one's result covers its own content, and not the components inside it.
pub type Subject = page(PageId) | component(ComponentId)

// A failure is never just a result, since it needs a finding that says what's wrong.
pub type Outcome = Verdict where it != :failed

// One check of one component on one page, which is what an exception applies to.
pub data Spot is Json { page: PageId, component: ComponentId, check: CheckId }

// `waives` has the component's faults that were seen not to occur at that spot.
pub data Exception is Json { outcome: Outcome, reason: Name, waives: List<FindingId> = [] }

pub type Audit {
  pub readonly checks: Map<CheckId, Check> = Map(),
  pub readonly components: Components = Map(),
  pub readonly pages: Map<PageId, Page> = Map(),
  pub readonly journeys: Map<JourneyId, Journey> = Map(),
  pub readonly results: Map<(Subject, CheckId), Outcome> = Map(),
  pub readonly exceptions: Map<Spot, Exception> = Map(),
  pub readonly findings: Map<FindingId, Finding> = Map(),
  pub readonly pages_when_fixed: Map<FindingId, ChecksByPage> = Map(),
  next_id: Int = 1,
  next_finding: Int = 1,
}
  claim every method {
    if fails { identical(self, old self) }
  }
  // No finding is changed or lost, except by these, each of which claims what it does.
  claim every method except [add_retest, withdraw_finding, edit_finding, merge_findings] {
    every id, was in old @findings { @findings.get(id) == was }
  }
  // A fault is counted once. This isn't asked of a file, since rewording could once make a repeat,
  // and a book that has one must still open.
  claim every method except [log_finding] {
    every id, _ in @findings { (old @findings).has(id) }
  }
  claim every method {
    every id, finding in @findings {
      every other_id, other in @findings {
        if id != other_id and finding.repeats(other) {
          (old @findings).has(id)
            and (old @findings).has(other_id)
            and (old @findings)[id].repeats((old @findings)[other_id])
        }
      }
    }
  }
  // Whatever opens a fault, it isn't then open twice on any page.
  claim every method {
    every id, finding in @findings {
      if finding.is_open() and (old @findings).get(id)?.is_open() != true {
        is_counted_once(self, id)
      }
    }
  }
  // A result comes only from being recorded or from a retest, and an exception only from being
  // made.
  claim every method except [record, add_retest] {
    every key, outcome in @results { (old @results).get(key) == outcome }
  }
  claim every method except [make_exception] {
    every spot, exception in @exceptions {
      (old @exceptions).get(spot) is some(was)
        and exception == Exception { ..was, waives: exception.waives }
    }
  }
  claim every method except [make_exception, edit_finding, merge_findings] {
    every spot, exception in @exceptions { (old @exceptions).get(spot) == exception }
  }
  // A result stays while it has a subject and a check, unless testing replaces it.
  claim every method except [record, log_finding, edit_finding, merge_findings, add_retest] {
    every (subject, check), _ in old @results {
      if @checks.has(check) and is_among(subject, @pages, @components) {
        @results.has((subject, check))
      }
    }
  }
  // Losing an exception could turn an untested page into a pass, so one stays while it has a spot.
  claim every method except [make_exception, remove_exception] {
    every spot, _ in old @exceptions {
      if @checks.has(spot.check) and @components_on(spot.page).has(spot.component) {
        @exceptions.has(spot)
      }
    }
  }
  // Nor does anything pass because a check, a part or a step went with some other change.
  claim every method except [save_check, remove_check] { identical(@checks, old @checks) }
  claim every method except [save_journey, remove_journey] { identical(@journeys, old @journeys) }
  claim every method except [save_page, remove_page, remove_component] {
    identical(@pages, old @pages)
  }
  claim every method except [save_component, remove_component] {
    identical(@components, old @components)
  }
  // While a fault stays fixed it gains no page, and loses only one that's removed.
  claim every method {
    every id, had in old @pages_when_fixed {
      if @findings.get(id)?.is_open() == false {
        @pages_when_fixed.get(id) is some(now) and every page: PageId {
          now.get(page) == if @pages.has(page) { had.get(page) } else { none }
        }
      }
    }
  }
  // An id is never given out twice.
  claim every method { @next_finding >= old @next_finding }
  claim every id, _ in @checks { Int(id) < @next_id }
  claim every id, _ in @findings { Int(id) < @next_finding }
  claim every id, _ in @components { Int(id) < @next_id }
  claim every id, _ in @pages { Int(id) < @next_id }
  claim every id, _ in @journeys { Int(id) < @next_id }
  // A number that was merged away leads to just one finding.
  // allow(slow-guard): an audit has some dozens of these.
  claim every id, finding in @findings {
    every number in finding.also_reported_as {
      Int(number) < @next_finding
        and not @findings.has(number)
        and every other, rival in @findings {
          other == id or not rival.also_reported_as.has(number)
        }
    }
  }
  // Nothing refers to what isn't there.
  claim every _, holder in @components {
    every id in holder.parts { @components.has(id) }
  }
  claim every _, page in @pages {
    every id in page.parts { @components.has(id) }
  }
  claim every _, journey in @journeys {
    every step in journey.steps { @pages.has(step.page) }
  }
  claim every (subject, check), _ in @results {
    @checks.has(check) and is_among(subject, @pages, @components)
  }
  claim every _, finding in @findings {
    is_in_sample(finding.place, @pages, @components)
      and every check in finding.checks { @checks.has(check) }
  }
  claim every spot, _ in @exceptions {
    @checks.has(spot.check) and @pages.has(spot.page) and @components.has(spot.component)
  }
  claim every id, had in @pages_when_fixed {
    @findings.get(id) is some(finding) and not finding.is_open() and every page, checks in had {
      @pages.has(page) and every check in checks { finding.checks.has(check) }
    }
  }
  // What the forms refuse can't come in from a file either.
  // allow(slow-guard): an audit has some dozens of these.
  claim every id, check in @checks {
    every other, rival in @checks { id == other or not is_same_name(check.code, rival.code) }
  }
  // allow(slow-guard): an audit has some dozens of these.
  claim every id, component in @components {
    every other, rival in @components {
      id == other or not is_same_name(component.name, rival.name)
    }
  }
  // allow(slow-guard): an audit has some dozens of these.
  claim every id, page in @pages {
    every other, rival in @pages { id == other or not is_same_name(page.name, rival.name) }
  }
  // allow(slow-guard): an audit has some dozens of these.
  claim every id, journey in @journeys {
    every other, rival in @journeys { id == other or not is_same_name(journey.name, rival.name) }
  }
  claim every _, holder in @components { has_each_once(holder.parts) }
  claim every _, page in @pages { has_each_once(page.parts) }
  claim every _, journey in @journeys { not journey.steps.is_empty() }
  claim every _, finding in @findings { not finding.checks.is_empty() }
  claim has_no_loop(@components)
  claim every spot, _ in @exceptions {
    @pages.get(spot.page) is some(page) and all_within(@components, page.parts).has(spot.component)
  }
  // No result lies under an open fault, so none can come back if that's withdrawn.
  claim every _, finding in @findings {
    if finding.is_open() and finding.place.subject() is some(subject) {
      every check in finding.checks { not @results.has((subject, check)) }
    }
  }
  // No exception covers a fault that's yet to be found.
  claim every _, exception in @exceptions {
    every id in exception.waives { Int(id) < @next_finding }
  }

// The field keeps the name that saved books have for it.
pub Audit is Json { pages_when_fixed as "closed_on" }

pub fn Audit.new() -> Audit { Audit {} }

fn take_id(edit next_id: Int) -> Int {
  // A file can give it any number.
  claim never panics

  if next_id == Int.max_value() { fail Refusal.no_numbers }
  next_id += 1
  next_id - 1
}

// A save changes just the thing that it names. With no id it adds one, which has no results yet.
spec fn saves_only<K: Key, V: Equal>(
  was: Map<K, V>,
  now: Map<K, V>,
  id: K?,
  saved_as: K,
  saved: V,
) -> Bool {
  (if id is some(given) { saved_as == given } else { not was.has(saved_as) })
    and now.get(saved_as) == saved
    and every other: K { other == saved_as or now.get(other) == was.get(other) }
}

spec fn removes_only<K: Key, V: Equal>(was: Map<K, V>, now: Map<K, V>, id: K) -> Bool {
  not now.has(id) and every other: K { other == id or now.get(other) == was.get(other) }
}

fn is_among(subject: Subject, pages: Map<PageId, Page>, components: Components) -> Bool {
  match subject {
    :page(page) => pages.has(page)
    :component(component) => components.has(component)
  }
}

fn is_in_sample(place: Place, pages: Map<PageId, Page>, components: Components) -> Bool {
  match place {
    :page(page) => pages.has(page)
    :shared(component) => components.has(component)
    :local(page, component) => pages.has(page) and components.has(component)
  }
}

pub fn Subject.place(self) -> Place {
  claim result.subject() == self

  match self {
    :page(page) => :page(page)
    :component(component) => :shared(component)
  }
}
