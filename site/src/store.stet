// The open book, which is saved in the browser at every change.
import storage
import ./example { example_book }

live slot = storage.slot("book", example_book())

pub live book = @slot.value
pub live audit = @book.audit
pub live checklist = @audit.checklist()

// The worst come first, and of those the ones on the most pages.
pub live open_faults = @audit.open_findings().sorted_by(id => {
  (Int(@audit.findings[id].fault.severity), -@audit.locations(id).size)
})
