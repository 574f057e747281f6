// The findings as a CSV file, for the client's issue tracker.
import csv
import ./rules/book { Book }
import ./wording {
  check_names, finding_code, journey_names, other_codes, place_name, shown_page_names,
}

pub fn findings_csv(book: Book) -> Text {
  audit = book.audit
  var writer = csv.Writer.for_people(',')
  writer.write_row([
    "Finding", "Fault", "Status", "Severity", "Check", "Found in", "Pages", "Journeys", "Details",
    "Also reported as",
  ])
  for id, finding in audit.findings {
    writer.write_row([
      finding_code(id),
      finding.fault.title,
      book.status(id).label,
      finding.fault.severity.label,
      check_names(audit, finding.checks),
      place_name(audit, finding.place),
      shown_page_names(audit, id).join("; "),
      journey_names(audit, audit.shown_journeys(id)).join("; "),
      finding.fault.detail,
      other_codes(finding).join("; "),
    ])
  }

  // Without the byte-order mark, Excel garbles accents and curly quotes.
  "\u{feff}{writer.take_text()}"
}
