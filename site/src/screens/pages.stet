import fields
import icons { Icon }
import extra/data_table { DataTable, column }
import ../forms/open_form { open_form }
import ../frame { Frame }
import ../parts/marks { TallyBar, VerdictBadge, verdict_options }
import ../rules/audit { Audit, PageId }
import ../rules/verdict { Verdict }
import ../store

data Row { id: PageId, name: Text, address: Text, verdict: Verdict, components: Int, faults: Int }
Row is fields.Fields

fn row_for(audit: Audit, id: PageId) -> Row {
  Row {
    id,
    name: audit.pages[id].name,
    address: audit.pages[id].address,
    verdict: audit.page_verdict(id),
    components: audit.components_on(id).size,
    faults: audit.open_findings().count(finding => audit.occurs_today(finding, id)),
  }
}

const columns = [
  column("name", "Page", cell_class: "wrap", also_shows: ["address"]),
  column("verdict", "Verdict", options: verdict_options),
  column("components", "Components"),
  column("faults", "Open faults"),
  column("checks", "Checks", has_data: false),
]

view Pages() at "/pages" in Frame {
  live rows = store.audit.pages.keys().map(id => row_for(store.audit, id))
  live table = data_table.table(@rows, row => "{row.id}", columns)

  <title>"Pages · Findings Book"</title>
  <header>
    <hgroup>
      <h1>"Pages"</h1><p>"A page passes when its own content and all its components do."</p>
    </hgroup>
    <button class="primary" on.click={open_form(:new_page)}>
      <Icon name={icons.plus}/>"Add a page"
    </button>
  </header>
  <DataTable table={@table} label="Pages" empty="No pages yet. Add the ones that you've sampled.">
    view cell(row, field) {
      match field {
        "name" => {
          <a class="row-link" href="/pages/{row.id}">{row.name}</a>
          " "
          <small class="under">{row.address}</small>
        }
        "verdict" => <VerdictBadge verdict={row.verdict}/>
        "checks" => <TallyBar
          verdicts={store.checklist.map(check => store.audit.verdict(row.id, check))}
        />
        else => "{@table.cell_text(row, field)}"
      }
    }
  </DataTable>
}
