// Changes to the sample that start from names, as the forms have them. Each takes several steps, so
// after a refusal the caller has to discard the audit.
import ./audit { Audit, Page, PageId }
import ./name { is_same_name, read_name }
import ./nesting { Component, ComponentId }
import ./refusal { Refusal }

spec fn records_nothing(was: Audit, now: Audit) -> Bool {
  (every key, outcome in now.results { was.results.get(key) == outcome })
    and every spot, exception in now.exceptions { was.exceptions.get(spot) == exception }
}

pub fn find_component(audit: Audit, name: Str) -> ComponentId? {
  audit.components.keys().first_where(id => is_same_name(audit.components[id].name, name))
}

pub fn find_page(audit: Audit, name: Str) -> PageId? {
  audit.pages.keys().first_where(id => is_same_name(audit.pages[id].name, name))
}

// The components with these names, each once. A name that isn't known becomes a new component.
pub fn find_or_add_components(edit audit: Audit, names: [Text]) -> List<ComponentId> {
  claim records_nothing(old audit, audit)

  var ids = Set<ComponentId>()
  for typed in names {
    name = read_name(typed) else continue
    ids.add(find_component(audit, name) else audit.save_component(none, Component { name }))
  }

  ids.keys()
}

// Puts a component directly on the pages that have these names, and takes it off the others.
pub fn place_on_pages(edit audit: Audit, component: ComponentId, names: [Text]) {
  claim records_nothing(old audit, audit)

  wanted = names.map(name => find_page(audit, name) else fail Refusal.gone)
  for id in audit.pages.keys() {
    var page = copy audit.pages[id]
    is_wanted = wanted.has(id)
    if page.parts.has(component) == is_wanted { continue }
    if is_wanted {
      page.parts.push(component)
    } else {
      page.parts.retain(part => part != component)
    }

    _ = audit.save_page(id, page)
  }
}
