import fields
import icons { Icon }
import extra/data_table { DataTable, column }
import ../forms/open_form { open_form }
import ../frame { Frame }
import ../parts/marks { TallyBar }
import ../rules/audit { Audit }
import ../rules/nesting { ComponentId }
import ../rules/verdict { Verdict }
import ../store
import ../wording { component_names }

data Row { id: ComponentId, name: Text, holds: Text, pages: Int, faults: Int, untested: Int }
Row is fields.Fields

fn verdicts_of(audit: Audit, id: ComponentId) -> List<Verdict> {
  audit.checks.keys().map(check => audit.own_verdict(:component(id), check))
}

fn row_for(audit: Audit, id: ComponentId) -> Row {
  Row {
    id,
    name: audit.components[id].name,
    holds: component_names(audit, audit.components[id].parts).join(", "),
    pages: audit.pages_with(id).size,
    faults: audit.open_findings().count(it => audit.findings[it].place.component_id() == id),
    untested: verdicts_of(audit, id).count(it => it == :untested),
  }
}

const columns = [
  column("name", "Component", cell_class: "wrap", also_shows: ["holds"]),
  column("pages", "Pages"),
  column("faults", "Open faults"),
  column("untested", "Untested checks"),
  column("results", "Results", has_data: false),
]

view Components() at "/components" in Frame {
  live rows = store.components.map(id => row_for(store.audit, id))
  live table = data_table.table(@rows, row => "{row.id}", columns, default_sort: "name")

  <title>"Components · Findings Book"</title>
  <header>
    <hgroup>
      <h1>"Components"</h1><p>"Test one once, and its results carry to every page that has it."</p>
    </hgroup>
    <button class="primary" on.click={open_form(:new_component)}>
      <Icon name={icons.plus}/>"Add a component"
    </button>
  </header>
  <DataTable
    table={@table}
    label="Components"
    empty="No components yet. Add what the pages share, such as a header or a date picker."
  >
    view cell(row, field) {
      match field {
        "name" => {
          <a class="row-link" href="/components/{row.id}">{row.name}</a>
          if not row.holds.is_empty() { " " <small class="under">"Holds {row.holds}"</small> }
        }
        "results" => <TallyBar verdicts={verdicts_of(store.audit, row.id)}/>
        else => "{@table.cell_text(row, field)}"
      }
    }
  </DataTable>
}
