// Components hold other components, to any depth. This file finds what's inside what.
import json { Json }
import ./name { Name }

pub type ComponentId = distinct Int

// `parts` has only the components that it holds directly.
pub data Component is Json { name: Name, parts: List<ComponentId> = [] }

pub type Components = Map<ComponentId, Component>

pub fn parts_of(components: Components, id: ComponentId) -> [ComponentId] {
  component = components.get(id) else return []
  component.parts
}

pub fn has_each_once(parts: [ComponentId]) -> Bool {
  claim result == parts.all_distinct(part => part)

  for at, part in parts {
    if parts[..at].has(part) { return false }
  }

  true
}

// Whether `group` has all of `roots`, and the parts of everything that it has.
pub spec fn encloses(group: [ComponentId], components: Components, roots: [ComponentId]) -> Bool {
  (every root in roots { group.has(root) }) and every holder in group {
    every part in parts_of(components, holder) { group.has(part) }
  }
}

// Returns `roots` and everything inside them, each once, however many ways lead to it.
pub fn all_within(components: Components, roots: [ComponentId]) -> List<ComponentId> {
  // Nothing is missed, however deep it is.
  claim encloses(result, components, roots)

  // Nothing is added, since any other list that misses nothing has all of these.
  claim every group: List<ComponentId> {
    if encloses(group, components, roots) {
      every id in result { group.has(id) }
    }
  }

  var found = List<ComponentId>(), opened = 0
  add_new(edit found, roots)
  while opened < found.size {
    add_new(edit found, parts_of(components, found[opened]))
    opened += 1
  }

  found
}

fn add_new(edit found: List<ComponentId>, more: [ComponentId]) {
  for id in more {
    if not found.has(id) { found.push(id) }
  }
}

// The components that lead down to another, outermost first. It's empty for one that's held
// directly.
pub type Route = List<ComponentId>

// The shortest route to `target` by way of each root that has it. Listing every route could take
// exponential time.
pub fn routes_to(components: Components, roots: [ComponentId], target: ComponentId) -> List<Route> {
  roots.filter_map(root => shortest_route(components, root, target))
}

fn shortest_route(components: Components, root: ComponentId, target: ComponentId) -> Route? {
  var routes = Map<ComponentId, Route>()
  routes[root] = []

  // `all_within` goes level by level, so the first route to reach a part is a shortest one.
  for holder in all_within(components, [root]) {
    for part in parts_of(components, holder) {
      if not routes.has(part) { routes[part] = routes[holder] + [holder] }
    }
  }

  routes.get(target)
}
