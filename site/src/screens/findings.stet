import fields
import icons { Icon }
import uploads
import extra/data_table { DataTable, FilterOption, column }
import ../forms/open_form { open_form }
import ../forms/statuses_form { read_client_file }
import ../frame { Frame }
import ../parts/marks { SeverityMark, StatusBadge }
import ../rules/book { Book, Status }
import ../rules/finding { FindingId, Severity }
import ../store
import ../wording { also_reported, check_names, finding_code, place_name }

data Row {
  code: Text,
  id: FindingId,
  title: Text,
  place: Text,
  also: Text,
  check: Text,
  severity: Severity,
  pages: Int,
  status: Status,
}

Row is fields.Fields

fn row_for(book: Book, id: FindingId) -> Row {
  finding = book.audit.findings[id]
  Row {
    code: finding_code(id),
    id,
    title: finding.fault.title,
    place: place_name(book.audit, finding.place),
    also: also_reported(finding),
    check: check_names(book.audit, finding.checks),
    severity: finding.fault.severity,
    pages: book.audit.shown_pages(id).size,
    status: book.status(id),
  }
}

view Findings() at "/findings" in Frame {
  live rows = store.audit.findings.keys().map(id => row_for(store.book, id))
  live columns = [
    column("code", "No.", cell_class: "card-top"),
    column("title", "Fault", cell_class: "wrap", also_shows: ["place", "also"]),
    column("check", "Check", cell_class: "wrap"),
    column("severity", "Severity", options: Severity.all.map(it => FilterOption {
      value: it.name,
      label: it.label,
    })),
    column("pages", "Pages"),
    column("status", "Status", options: Status.all.map(it => FilterOption {
      value: it.name,
      label: it.label,
    })),
  ]
  live table = data_table.table(@rows, row => row.code, @columns, default_sort: "code")

  action read_csv(file: File) {
    skip if running

    if await read_client_file(file) is some(file_rows) { open_form(:statuses(file_rows)) }
  }

  <title>"Findings · Findings Book"</title>
  <header>
    <hgroup>
      <h1>"Findings"</h1><p>"Each fault is here once, however many pages have it."</p>
    </hgroup>
    <div class="row">
      <uploads.FileButton
        accept=".csv,text/csv"
        multiple={false}
        on.files={for file in value { read_csv(file) }}
      >
        <Icon name={icons.sheet}/>"Read the client's CSV"
      </uploads.FileButton>
      <button disabled={store.open_faults.size < 2} on.click={open_form(:merge)}>
        <Icon name={icons.merge}/>"Merge findings"
      </button>
      <button class="primary" on.click={open_form(:new_finding(none, none))}>
        <Icon name={icons.plus}/>"Log a fault"
      </button>
    </div>
  </header>
  <DataTable table={@table} label="Findings" empty="No faults have been logged.">
    view cell(row, field) {
      match field {
        "title" => {
          <a class="row-link" href="/findings/{row.id}">{row.title}</a>
          " "
          <small class="under">{row.place}</small>
          if not row.also.is_empty() { " " <small class="under">{row.also}</small> }
        }
        "severity" => <SeverityMark severity={row.severity}/>
        "status" => <StatusBadge status={row.status}/>
        else => "{@table.cell_text(row, field)}"
      }
    }
  </DataTable>
}
