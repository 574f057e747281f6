// The verdict on each check, with the counts behind it.
import fields
import extra/data_table { DataTable, column }
import ../rules/audit { Audit, CheckId }
import ../rules/verdict { Verdict }
import ../store
import ../wording { check_name }
import ./marks { TallyBar, VerdictBadge, verdict_options }

data Row { id: CheckId, name: Text, verdict: Verdict, faults: Int, failing: Int, untested: Int }
Row is fields.Fields

fn on_each_page(audit: Audit, check: CheckId) -> List<Verdict> {
  audit.pages.keys().map(page => audit.verdict(page, check))
}

fn row_for(audit: Audit, id: CheckId) -> Row {
  verdicts = on_each_page(audit, id)
  Row {
    id,
    name: check_name(audit, id),
    verdict: audit.check_verdict(id),
    faults: audit.open_findings().count(finding => audit.findings[finding].checks.has(id)),
    failing: verdicts.count(it => it == :failed),
    untested: verdicts.count(it => it == :untested),
  }
}

const columns = [
  column("name", "Check", cell_class: "wrap"),
  column("verdict", "Verdict", options: verdict_options),
  column("faults", "Open faults"),
  column("failing", "Pages failed"),
  column("untested", "Pages untested"),
  column("pages", "All pages", has_data: false),
]

pub view CheckTable() {
  live rows = store.checklist.map(id => row_for(store.audit, id))
  live table = data_table.table(@rows, row => "{row.id}", columns)

  <DataTable
    table={@table}
    label="Checks"
    empty="No checks yet. Type or paste your own, or start from WCAG."
  >
    view cell(row, field) {
      match field {
        "name" => <a class="row-link" href="/checklist/{row.id}">{row.name}</a>
        "verdict" => <VerdictBadge verdict={row.verdict}/>
        "pages" => <TallyBar verdicts={on_each_page(store.audit, row.id)}/>
        else => "{@table.cell_text(row, field)}"
      }
    }
  </DataTable>
}
