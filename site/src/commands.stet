// What the keyboard shortcuts and the search box can do.
import widgets/shortcuts { Command }
import ./rules/audit { Audit, CheckId, PageId }
import ./rules/finding { FindingId }
import ./rules/nesting { ComponentId }
import ./wording { check_name, finding_code }

pub type Action = search | undo | redo | open(Target)
pub type Target = finding(FindingId) | page(PageId) | component(ComponentId) | check(CheckId)

// Each has a modifier, since speech input can set off a shortcut that's a bare letter.
pub const with_keys: List<Command<Action>> = [
  Command { id: :search, label: "Search", keys: "mod+k" },
  Command { id: :undo, label: "Undo", keys: "mod+z" },
  Command { id: :redo, label: "Redo", keys: "mod+shift+z" },
]

pub fn everything_in(audit: Audit) -> List<Command<Action>> {
  audit.findings.map(
    (id, finding) => opening(:finding(id), "{finding_code(id)} {finding.fault.title}")
  )
    + merged_numbers(audit)
    + audit.pages.map((id, page) => opening(:page(id), "Page: {page.name}"))
    + audit.components.map(
      (id, component) => opening(:component(id), "Component: {component.name}")
    )
    + audit.checklist().map(id => opening(:check(id), "Check: {check_name(audit, id)}"))
}

// These have no title, so that a search for one finds the fault once.
fn merged_numbers(audit: Audit) -> List<Command<Action>> {
  audit.findings.keys().flat_map(id => audit.findings[id].also_reported_as.map(number => {
    opening(:finding(number), "{finding_code(number)} is now part of {finding_code(id)}")
  }))
}

fn opening(target: Target, label: Str) -> Command<Action> { Command { id: :open(target), label } }

pub fn Target.address(self) -> Href {
  match self {
    :finding(id) => "/findings/{id}"
    :page(id) => "/pages/{id}"
    :component(id) => "/components/{id}"
    :check(id) => "/checklist/{id}"
  }
}
