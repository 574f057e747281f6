// A page's own content and its nested components, each with its verdict on that page.
import extra/tree_view { Item }
import ../rules/audit { Audit, PageId, Spot, Subject }
import ../rules/nesting { ComponentId }
import ../rules/verdict { Verdict, combine }
import ../store
import ./marks { VerdictIcon }

// Reads the name that the tree and the address have for a part. It's none for the whole page.
pub fn read_part(audit: Audit, page: PageId, name: Str) -> Subject? {
  if name == "own" { return :page(page) }
  component = ComponentId(try name.cut('-').0.to_int())
  if audit.components_on(page).has(component) { :component(component) } else { none }
}

fn part_name(subject: Subject?) -> Text {
  match subject {
    none => "whole"
    some(:page(_)) => "own"
    some(:component(component)) => "{component}"
  }
}

pub view PageTree(page: PageId, selected: Subject?, on.select: Text) {
  live items = outline(store.audit, page)

  <tree_view.Tree
    items={@items}
    label="Parts of the page"
    selected={part_name(selected)}
    selects_branches={true}
    on.select={on.select(value)}
  >
    view text(row) {
      verdict = verdict_on(store.audit, page, read_part(store.audit, page, row.id))
      <span class="part" data-verdict={verdict}>
        <VerdictIcon verdict={verdict}/>
        {row.label}
        <span class="sr-only">" {verdict.label}"</span>
      </span>
    }
  </tree_view.Tree>
}

fn verdict_on(audit: Audit, page: PageId, part: Subject?) -> Verdict {
  subject = part else return audit.page_verdict(page)
  combine(audit.checks.keys().map(check => match subject {
    :page(_) => audit.own_verdict(subject, check)
    :component(component) => audit.spot_verdict(Spot { page, component, check })
  }))
}

fn outline(audit: Audit, page: PageId) -> List<Item> {
  var seen = Map<ComponentId, Int>()
  var children: List<Item> = [Item { id: "own", label: "Own content" }]
  children.append(branches(audit, audit.pages.get(page)?.parts else [], edit seen))
  [Item { id: "whole", label: "Whole page", children, starts_open: true }]
}

// A component that's on the page twice shows its parts only the first time, which keeps the tree
// small.
fn branches(audit: Audit, parts: [ComponentId], edit seen: Map<ComponentId, Int>) -> List<Item> {
  var items = List<Item>()
  for part in parts {
    component = audit.components[part]
    seen.increment(part)
    if seen[part] > 1 {
      items.push(Item { id: "{part}-{seen[part]}", label: "{component.name} (again)" })
    } else {
      children = branches(audit, component.parts, edit seen)
      items.push(Item { id: "{part}", label: component.name, children, starts_open: true })
    }
  }

  items
}
