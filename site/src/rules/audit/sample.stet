// The sample: the pages that are audited, the components on them and the journeys through them.
// Each `save_` method replaces what has the given id, or adds something new if there's none.
part of audit

// Every component on a page, at any depth.
pub fn Audit.components_on(self, id: PageId) -> List<ComponentId> {
  page = @pages.get(id) else return []
  all_within(@components, page.parts)
}

pub fn Audit.pages_with(self, component: ComponentId) -> List<PageId> {
  claim every page: PageId { result.has(page) == @components_on(page).has(component) }
  claim result.all_distinct(page => page)

  @pages.keys().filter(page => @components_on(page).has(component))
}

// The pages that have a component directly, and not only inside another.
pub fn Audit.pages_holding(self, component: ComponentId) -> List<PageId> {
  @pages.keys().filter(page => @pages[page].parts.has(component))
}

pub fn Audit.can_hold(self, holder: ComponentId, part: ComponentId) -> Bool {
  not all_within(@components, [part]).has(holder)
}

pub fn Audit.save_component(edit self, id: ComponentId?, component: Component) -> ComponentId {
  claim if succeeds {
    saves_only(old @components, @components, id, result, component)
  }

  if not component.parts.all(part => @components.has(part)) { fail Refusal.gone }
  if not has_each_once(component.parts) { fail Refusal.listed_twice }
  if id is some(holder) {
    if not @components.has(holder) { fail Refusal.gone }
    if all_within(@components, component.parts).has(holder) { fail Refusal.holds_itself }
  }

  if @components.any((other, saved) => other != id and is_same_name(saved.name, component.name)) {
    fail Refusal.name_taken
  }

  saved_as = id else ComponentId(take_id(edit @next_id))
  @components[saved_as] = component
  proof nesting.new_parts_make_no_loop(old @components, @components, saved_as)
  drop_strays(edit @exceptions, @pages, @components)
  saved_as
}

// What was inside the component stays in the audit, but is no longer on its pages by way of it.
pub fn Audit.remove_component(edit self, id: ComponentId) {
  claim if succeeds {
    not @components.has(id) and every other, was in old @components {
      other == id
        or (@components.get(other) is some(now)
          and now.name == was.name
          and lacks_only(now.parts, was.parts, id))
    }
  }

  claim if succeeds {
    every page, was in old @pages {
      @pages.get(page) is some(now)
        and now == Page { ..was, parts: now.parts }
        and lacks_only(now.parts, was.parts, id)
    }
  }

  if @findings.any((_, finding) => finding.place.component_id() == id) { fail Refusal.has_findings }

  @results.retain(((subject, _), _) => subject != :component(id))
  take_off_pages(edit @pages, id)
  take_from_components(edit @components, id)
  proof nesting.less_makes_no_loop(old @components, @components)
  drop_strays(edit @exceptions, @pages, @components)
}

fn take_off_pages(edit pages: Map<PageId, Page>, id: ComponentId) {
  claim every other: PageId { pages.has(other) == (old pages).has(other) }
  claim every other, page in pages {
    page == Page { ..(old pages)[other], parts: page.parts }
      and lacks_only(page.parts, (old pages)[other].parts, id)
  }

  for _, edit page in pages { take_out(edit page.parts, id) }
}

fn take_from_components(edit components: Components, id: ComponentId) {
  claim every other: ComponentId {
    components.has(other) == (other != id and (old components).has(other))
  }

  claim every other, holder in components {
    holder.name == (old components)[other].name
      and lacks_only(holder.parts, (old components)[other].parts, id)
  }

  for _, edit holder in components { take_out(edit holder.parts, id) }
  components.retain((other, _) => other != id)
}

spec fn lacks_only(now: [ComponentId], was: [ComponentId], id: ComponentId) -> Bool {
  (every part in now { part != id and was.has(part) })
    and (every part in was { part == id or now.has(part) })
    and (now.all_distinct(part => part) or not was.all_distinct(part => part))
}

fn take_out(edit parts: List<ComponentId>, id: ComponentId) {
  claim lacks_only(parts, old parts, id)

  parts.retain(part => part != id)
}

pub fn Audit.save_page(edit self, id: PageId?, page: Page) -> PageId {
  claim if succeeds { saves_only(old @pages, @pages, id, result, page) }

  if id is some(given) and not @pages.has(given) { fail Refusal.gone }
  if not page.parts.all(part => @components.has(part)) { fail Refusal.gone }
  if not has_each_once(page.parts) { fail Refusal.listed_twice }
  if @pages.any((other, saved) => other != id and is_same_name(saved.name, page.name)) {
    fail Refusal.name_taken
  }

  saved_as = id else PageId(take_id(edit @next_id))
  @pages[saved_as] = page
  drop_strays(edit @exceptions, @pages, @components)
  saved_as
}

// A journey that quietly lost a step could begin to pass, so a page that's a step has to stay.
pub fn Audit.remove_page(edit self, id: PageId) {
  claim if succeeds { removes_only(old @pages, @pages, id) }

  if @journeys.any((_, journey) => journey.visits(id)) { fail Refusal.in_journey }
  if @findings.any((_, finding) => finding.place.page_id() == id) { fail Refusal.has_findings }
  @results.retain(((subject, _), _) => subject != :page(id))
  @pages.retain((other, _) => other != id)
  forget_page(edit @pages_when_fixed, id)
  drop_strays(edit @exceptions, @pages, @components)
}

pub fn Journey.visits(self, page: PageId) -> Bool { @steps.any(step => step.page == page) }

pub fn Audit.save_journey(edit self, id: JourneyId?, journey: Journey) -> JourneyId {
  claim if succeeds { saves_only(old @journeys, @journeys, id, result, journey) }

  if id is some(given) and not @journeys.has(given) { fail Refusal.gone }
  if not journey.steps.all(step => @pages.has(step.page)) { fail Refusal.gone }
  if @journeys.any((other, saved) => other != id and is_same_name(saved.name, journey.name)) {
    fail Refusal.name_taken
  }

  if journey.steps.is_empty() { fail Refusal.no_steps }
  saved_as = id else JourneyId(take_id(edit @next_id))
  @journeys[saved_as] = journey
  saved_as
}

pub fn Audit.remove_journey(edit self, id: JourneyId) {
  claim removes_only(old @journeys, @journeys, id)

  @journeys.retain((other, _) => other != id)
}
