// What the rows of a client's file do to the book. They can make and drop claims, and nothing else.
import time
import ./book { Book, Status }
import ./client_csv { Row }
import ./finding { Claim, Finding, FindingId }
import ./name { Name }
import ./refusal { Refusal }

// All that she's shown before she accepts.
pub data Preview { changes: Map<FindingId, Change>, left_out: List<LeftOut> }

pub data Change { title: Name, from: Status, to: Status, row: Row }
pub data LeftOut { row: Row, reason: Reason }

pub type Reason =
  | unknown_number
  | unknown_status
  | disputed(FindingId)  // The rows for this fault give different statuses.
  | would_close
  | would_reopen

type Effect = stays | becomes(Status) | refused(Reason)

// Only a retest closes or reopens a fault, so the client's "Fixed" is no more than a claim.
table effect(now: Status, given: Status) -> Effect {
  :open    | :open              => :stays
  :open    | :claimed or :fixed => :becomes(:claimed)
  :claimed | :open              => :becomes(:open)
  :claimed | :claimed           => :stays
  :claimed | :fixed             => :refused(:would_close)
  :fixed   | :open or :claimed  => :refused(:would_reopen)
  :fixed   | :fixed             => :stays
}

pub fn preview(book: Book, rows: [Row]) -> Preview {
  var changes = Map<FindingId, Change>(), agreed = Set<FindingId>()
  for id, finding in book.audit.findings {
    row = deciding_row(rows, id, finding) else continue
    agreed.add(id)
    from = book.status(id)
    if row.status is :known(given) and effect(from, given) is :becomes(to) {
      changes[id] = Change { title: finding.fault.title, from, to, row }
    }
  }

  left_out = rows.filter_map(row => LeftOut { row, reason: try objection(book, row, agreed) })
  Preview { changes, left_out }
}

// The first row that gives a fault a status, under any of its numbers, unless another differs.
fn deciding_row(rows: [Row], id: FindingId, finding: Finding) -> Row? {
  giving = rows.filter(row => {
    row.status != :blank
      and row.number is some(number)
      and (number == id or finding.also_reported_as.has(number))
  })

  first = try giving.first()
  if giving.all(row => row.status == first.status) { first } else { none }
}

// Why a row is left out, if it is. `agreed` has the faults whose rows all give one status.
fn objection(book: Book, row: Row, agreed: Set<FindingId>) -> Reason? {
  number = row.number else return :unknown_number
  id = book.audit.finding_numbered(number) else return :unknown_number
  match row.status {
    :blank => none
    :unknown => :unknown_status
    :known(_) if not agreed.has(id) => :disputed(id)
    :known(given) => if effect(book.status(id), given) is :refused(reason) { reason } else { none }
  }
}

// Makes the changes that she was `shown`, unless the rows have since come to mean anything else.
pub fn take_statuses(edit book: Book, rows: [Row], shown: Preview, today: time.Date) {
  if preview(book, rows) != shown { fail Refusal.out_of_date }
  for id, change in shown.changes {
    if change.to == :claimed {
      book.claim_fix(id, Claim { day: today, note: change.row.note })
    } else {
      book.drop_claim(id)
    }
  }
}
