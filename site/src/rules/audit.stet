// All that the auditor has recorded. Other modules can read it, and can change it only through the
// methods in this module's parts, which leave it as it was when they refuse.
import json { Json }
import ./name { Name, is_same_name }
import ./nesting { Component, ComponentId, Components, all_within }
import ./refusal { Refusal }

part audit/sample

pub type PageId = distinct Int
pub type JourneyId = distinct Int

// `parts` has only the components that the page holds directly.
pub data Page is Json { name: Name, address: Text = "", parts: List<ComponentId> = [] }

pub data Step is Json { page: PageId, action: Text = "" }
pub data Journey is Json { name: Name, steps: List<Step> = [] }

pub type Audit {
  pub readonly components: Components = Map(),
  pub readonly pages: Map<PageId, Page> = Map(),
  pub readonly journeys: Map<JourneyId, Journey> = Map(),
  next_id: Int = 1,
}
  claim every method {
    if fails { identical(self, old self) }
  }
  // An id is never given out twice.
  claim every id, _ in @components { Int(id) < @next_id }
  claim every id, _ in @pages { Int(id) < @next_id }
  claim every id, _ in @journeys { Int(id) < @next_id }
  // Nothing refers to what isn't there.
  claim every _, holder in @components {
    every id in holder.parts { @components.has(id) }
  }
  claim every _, page in @pages {
    every id in page.parts { @components.has(id) }
  }
  claim every _, journey in @journeys {
    every step in journey.steps { @pages.has(step.page) }
  }

pub Audit is Json

pub fn Audit.new() -> Audit { Audit {} }

fn take_id(edit next_id: Int) -> Int {
  next_id += 1
  next_id - 1
}
