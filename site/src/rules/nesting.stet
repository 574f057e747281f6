// Components hold other components, to any depth. This file finds what's inside what.
import json { Json }
import ./name { Name }

part nesting/no_loop

pub type ComponentId = distinct Int

// `parts` has only the components that it holds directly.
pub data Component is Json { name: Name, parts: List<ComponentId> = [] }

pub type Components = Map<ComponentId, Component>

pub fn parts_of(components: Components, id: ComponentId) -> [ComponentId] {
  component = components.get(id) else return []
  component.parts
}

pub fn has_each_once(parts: [ComponentId]) -> Bool {
  claim result == parts.all_distinct(part => part)

  for at, part in parts {
    if parts[..at].has(part) { return false }
  }

  true
}

// An id that isn't a component's is passed over, though an Audit has none.
spec fn has_all(group: [ComponentId], components: Components, ids: [ComponentId]) -> Bool {
  every id in ids { group.has(id) or not components.has(id) }
}

// Whether `group` has all of `roots`, and the parts of everything that it has.
pub spec fn encloses(group: [ComponentId], components: Components, roots: [ComponentId]) -> Bool {
  has_all(group, components, roots)
    and every holder in group { has_all(group, components, parts_of(components, holder)) }
}

// Returns `roots` and everything inside them, each once, however many ways lead to it.
pub fn all_within(components: Components, roots: [ComponentId]) -> List<ComponentId> {
  // Nothing is missed, however deep it is.
  claim encloses(result, components, roots)

  // Nothing is added, since any other list that misses nothing has all of these.
  claim every group: List<ComponentId> {
    if encloses(group, components, roots) {
      every id in result { group.has(id) }
    }
  }

  claim are_among(result, components)

  // It's run on a file before that's known to have no loop.
  claim never panics
  claim terminates

  var found = List<ComponentId>(), opened = 0
  add_new(edit found, components, roots)
  while opened < found.size {
    invariant are_among(found, components) and opened <= found.size
    invariant every at in 0..opened { has_all(found, components, parts_of(components, found[at])) }
    decreases components.size - opened

    proof pigeonhole(found, id => id, components.keys())
    add_new(edit found, components, parts_of(components, found[opened]))
    opened += 1
  }

  found
}

spec fn are_among(ids: [ComponentId], components: Components) -> Bool {
  ids.all_distinct(id => id) and every id in ids { components.has(id) }
}

// Whether no component is inside itself, at any depth.
pub spec fn has_no_loop(components: Components) -> Bool {
  every id, holder in components { not all_within(components, holder.parts).has(id) }
}

fn add_new(edit found: List<ComponentId>, components: Components, more: [ComponentId]) {
  proved require are_among(found, components)
  claim are_among(found, components) and has_all(found, components, more)
  claim found.size >= old found.size
    and every at in 0..old found.size { found[at] == (old found)[at] }
  claim every id in old found { found.has(id) }
  claim every id in found { (old found).has(id) or more.has(id) }

  for id in more {
    proof pigeonhole(found, other => other, components.keys())
    if not found.has(id) and components.has(id) { found.push(id) }
  }
}

// The components that lead down to another, outermost first. It's empty for one that's held
// directly.
pub type Route = List<ComponentId>

// The shortest route to `target` by way of each root that has it. Listing every route could take
// exponential time.
pub fn routes_to(components: Components, roots: [ComponentId], target: ComponentId) -> List<Route> {
  roots.filter_map(root => shortest_route(components, root, target))
}

fn shortest_route(components: Components, root: ComponentId, target: ComponentId) -> Route? {
  var routes = Map<ComponentId, Route>()
  routes[root] = []

  // `all_within` goes level by level, so the first route to reach a part is a shortest one.
  for holder in all_within(components, [root]) {
    for part in parts_of(components, holder) {
      if not routes.has(part) { routes[part] = routes[holder] + [holder] }
    }
  }

  routes.get(target)
}
