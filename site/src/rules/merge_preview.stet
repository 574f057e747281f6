// What a merge would do to the verdicts, for the question that comes before it.
import ./audit { CheckId, PageId }
import ./book { Book }
import ./finding { FindingId, Place }
import ./refusal { Refusal }

pub data NewFailures { check: CheckId, pages: List<PageId> }

// Tries the merge on a copy, and gives the pages that fail a check only then, in checklist order.
pub fn newly_failing(book: Book, ids: Set<FindingId>, place: Place) -> List<NewFailures>
    fails Refusal {
  var trial = copy book
  kept = trial.merge(ids, place)
  (was, now) = (book.audit, trial.audit)
  now.in_order(now.findings[kept].checks)
    .map(check => NewFailures {
      check,
      pages: now.pages.keys().filter(
        page => now.verdict(page, check) == :failed and was.verdict(page, check) != :failed
      ),
    })
    .filter(failures => not failures.pages.is_empty())
}
