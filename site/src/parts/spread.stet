// Lays out the way that a fault spreads: from its place, through the components that hold it, to
// pages, and on to journeys.
import ../rules/audit { Audit, PageId }
import ../rules/finding { FindingId, Place }
import ../rules/nesting { Route, routes_to }
import ../wording { only_some_shown_checks, route_name }

// `fed_by` has positions in the column before. A page is spared if exceptions waive the fault for
// all its checks.
pub data Node {
  label: Text,
  href: Href?,
  note: Text = "",
  fed_by: List<Int> = [],
  is_spared: Bool = false,
}

pub data Column { key title: Text, nodes: List<Node> }

// How a component gets to a page in today's sample. One that has left the page can still be drawn
// there, for a fixed fault or one for that page alone.
type Way = along(Route) | has_left

// A page in the diagram. A fault in a page's own content has no `ways`, since nothing carries it.
data Stop { page: PageId, ways: List<Way>, is_spared: Bool }

pub fn spread_of(audit: Audit, id: FindingId) -> List<Column> {
  var stops = stops_of(audit, id)
  ways = Set.of(stops.flat_map(stop => stop.ways)).keys()
  is_nested = ways.any(way => way is :along(route) and not route.is_empty())

  // Keeping each way's pages together leaves fewer wires to cross.
  stops.sort_by(stop => feeders(stop, ways).min() else 0)

  var columns: List<Column> = [
    Column { title: "Recorded once", nodes: [origin(audit, audit.findings[id].place)] },
  ]
  if is_nested {
    nodes = ways.map(way => way_node(audit, way))
    columns.push(Column { title: "Carried by", nodes })
  }

  pages =
    stops.map(stop => page_node(audit, id, stop, if is_nested { feeders(stop, ways) } else { [0] }))
  columns.push(Column { title: "Pages", nodes: pages })
  columns.push(Column { title: "Journeys", nodes: journey_nodes(audit, id, stops) })
  columns.filter(column => not column.nodes.is_empty())
}

// The fault's shown pages, and among them any other that's spared today.
fn stops_of(audit: Audit, id: FindingId) -> List<Stop> {
  place = audit.findings[id].place
  audit.pages.keys().filter_map(page => {
    is_shown = audit.is_shown_on(id, page)
    if not is_shown and not is_spared_today(audit, id, page) { return none }
    Stop { page, ways: ways_today(audit, place, page), is_spared: not is_shown }
  })
}

// Whether the page has a shared fault's component, and only its exceptions keep the fault off it.
fn is_spared_today(audit: Audit, id: FindingId, page: PageId) -> Bool {
  audit.findings[id].place is :shared(component)
    and audit.components_on(page).has(component)
    and not audit.occurs_today(id, page)
}

fn ways_today(audit: Audit, place: Place, page: PageId) -> List<Way> {
  component = place.component_id() else return []
  routes = routes_to(audit.components, audit.pages[page].parts, component)
  if routes.is_empty() { [:has_left] } else { routes.map(route => Way.along(route)) }
}

fn feeders(stop: Stop, ways: [Way]) -> List<Int> { stop.ways.filter_map(way => ways.find(way)) }

fn way_node(audit: Audit, way: Way) -> Node {
  match way {
    :along(route) => Node { label: route_name(audit, route), href: link_to(route), fed_by: [0] }
    :has_left => Node { label: "No longer on the page", href: none, fed_by: [0] }
  }
}

fn link_to(route: Route) -> Href? { "/components/{try route.first()}" }

fn origin(audit: Audit, place: Place) -> Node {
  match place {
    :page(page) => Node { label: "Own content", href: "/pages/{page}" }
    :shared(component) | :local(_, component) => {
      Node { label: audit.components[component].name, href: "/components/{component}" }
    }
  }
}

fn page_node(audit: Audit, id: FindingId, stop: Stop, fed_by: [Int]) -> Node {
  Node {
    label: audit.pages[stop.page].name,
    href: "/pages/{stop.page}",
    note: if stop.is_spared {
      "exception"
    } else {
      only_some_shown_checks(audit, id, stop.page) else ""
    },
    fed_by,
    is_spared: stop.is_spared,
  }
}

fn journey_nodes(audit: Audit, id: FindingId, stops: [Stop]) -> List<Node> {
  audit.shown_journeys(id).map(journey_id => {
    journey = audit.journeys[journey_id]
    hit = journey.steps.count(step => audit.is_shown_on(id, step.page))
    var fed_by = List<Int>()
    for at, stop in stops {
      if not stop.is_spared and journey.visits(stop.page) { fed_by.push(at) }
    }

    note = "{hit} of {journey.steps.size.with_noun("step", "steps")}"
    Node { label: journey.name, href: "/journeys", note, fed_by }
  })
}

// Cuts each column down to `most` nodes, of which the last stands for all the rest and has their
// wires.
pub fn folded(columns: [Column], most: Int) -> List<Column> {
  require most >= 1

  columns.map(column => {
    var nodes = copy column.nodes
    if nodes.size > most {
      rest = column.nodes[most - 1..]
      nodes.truncate(most - 1)
      spared = rest.count(node => node.is_spared)
      nodes.push(Node {
        label: "{rest.size} more",
        href: none,
        note: if spared == 0 { "" } else { "with {spared.with_noun("exception", "exceptions")}" },
        fed_by: rest.flat_map(node => node.fed_by),
      })
    }

    for edit node in nodes {
      node.fed_by = Set.of(node.fed_by.map(at => min(at, most - 1))).keys()
    }

    Column { title: column.title, nodes }
  })
}

test "a folded column keeps the wires on both its sides" {
  pages = [0, 0, 1, 1].map(route => Node { label: "Page", href: none, fed_by: [route] })
  journey = Node { label: "Journey", href: none, fed_by: [0, 2, 3] }
  short = folded(
    [Column { title: "Pages", nodes: pages }, Column { title: "Journeys", nodes: [journey] }],
    2,
  )
  expect short[0].nodes.map(node => (node.label, node.fed_by))
    == [("Page", [0]), ("3 more", [0, 1])]
  expect short[1].nodes[0].fed_by == [0, 1]
}
