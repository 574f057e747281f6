// Component n holds the components in `parts[n]`.
fn nested(parts: [List<Int>]) -> Components {
  var components = Components()
  for id, held in parts {
    components[ComponentId(id)] = Component { name: "Part", parts: held.map(n => ComponentId(n)) }
  }

  components
}

fn within(parts: [List<Int>], root: Int) -> List<Int> {
  all_within(nested(parts), [ComponentId(root)]).map(id => Int(id))
}

test "a component is found at any depth, and one that's beside it isn't" {
  expect within([[1], [2], [3], [], [3]], 0) == [0, 1, 2, 3]
}

test "a component that's reached in two ways is found once" {
  expect within([[1, 2], [3], [3], []], 0) == [0, 1, 2, 3]
}

test "the search ends even if a file that was edited by hand has a loop" {
  expect within([[1], [0]], 0) == [0, 1]
}

test "each root that has a component gives its shortest route to it" {
  components = nested([[1, 3], [2], [4], [4], [], []])
  roots = [0, 5, 4].map(n => ComponentId(n))
  routes = routes_to(components, roots, ComponentId(4))
  expect routes.map(route => route.map(id => Int(id))) == [[0, 3], []]
}
