// Proposes a few pages on which all the claimed fixes can be retested.
import ./audit { PageId, is_odd_one_out }
import ./book { Book }
import ./finding { FindingId }

pub data Visit { key page: PageId, findings: List<FindingId> }

// `unplaced` has the claimed fixes whose faults are on no page of the sample.
pub data RetestPlan { visits: List<Visit>, unplaced: List<FindingId> }

pub fn plan_retest(book: Book) -> RetestPlan {
  // No claimed fix is left out.
  claim every id, _ in book.claims {
    result.unplaced.has(id) or any visit in result.visits { visit.findings.has(id) }
  }

  // She's only sent to look for a claimed fix, and only where its fault was.
  claim every visit in result.visits {
    every id in visit.findings {
      book.claims.has(id) and book.audit.occurs_today(id, visit.page)
    }
  }

  // She isn't sent where the component is different, if there's a page where it isn't.
  claim every visit in result.visits {
    every id in visit.findings { not is_odd_one_out(book.audit, id, visit.page) }
  }

  claim every id in result.unplaced {
    every page: PageId { not book.audit.occurs_today(id, page) }
  }

  // Nothing is planned twice.
  claim lists_each_once(result.visits) and result.unplaced.all_distinct(id => id)
  claim every id in result.unplaced { book.claims.has(id) }

  // The plan is short: each of its pages can close a claimed fix that none of the others can.
  claim every visit in result.visits {
    any id, _ in book.claims {
      every other in result.visits {
        book.audit.closing_pages(id).has(other.page) == (other.page == visit.page)
      }
    }
  }

  needs = needs_of(book)
  visits = share_out(needs, choose_pages(needs, book.retesting_on))

  // This is the last claim in terms of the needs, which makes its proof short.
  prove every visit in visits {
    any need in needs {
      every other in visits { need.pages.has(other.page) == (other.page == visit.page) }
    }
  }

  RetestPlan { visits, unplaced: needs.filter(need => need.pages.is_empty()).map(need => need.id) }
}

spec fn lists_each_once(visits: [Visit]) -> Bool {
  every at, visit in visits {
    visit.findings.all_distinct(id => id) and every other_at, other in visits {
      at == other_at or every id in visit.findings { not other.findings.has(id) }
    }
  }
}

// A claimed fix, and the pages on which a retest could close it.
data Need { id: FindingId, pages: List<PageId> }

fn needs_of(book: Book) -> List<Need> {
  claim result.all_distinct(need => need.id)
  claim every id, _ in book.claims {
    any need in result { need.id == id }
  }

  claim every need in result {
    book.claims.has(need.id) and need.pages == book.audit.closing_pages(need.id)
  }

  book.claims.keys().map(id => Need { id, pages: book.audit.closing_pages(id) })
}

// A fix that could be retested on several of the chosen pages is listed under the first.
fn share_out(needs: [Need], chosen: [PageId]) -> List<Visit> {
  require every need in needs { need.is_met_by(chosen) }
  proved require needs.all_distinct(need => need.id)
  claim lists_each_once(result)
  claim result.map(visit => visit.page) == chosen
  claim every need in needs {
    need.pages.is_empty() or any visit in result { visit.findings.has(need.id) }
  }

  claim every visit in result {
    every id in visit.findings {
      any need in needs { need.id == id and need.pages.has(visit.page) }
    }
  }

  var visits = chosen.map(page => Visit { page, findings: [] })
  for done, need in needs {
    invariant every visit in visits {
      every later in done..needs.size { not visit.findings.has(needs[later].id) }
    }

    at = chosen.find_where(page => need.pages.has(page)) else continue
    visits[at].findings.push(need.id)
  }

  visits
}

fn Need.is_met_by(self, chosen: [PageId]) -> Bool {
  @pages.is_empty() or chosen.any(page => @pages.has(page))
}

// She's kept on the page that she's retesting unless that makes the plan longer. Otherwise one
// retest could move that page's other fixes away.
fn choose_pages(needs: [Need], current: PageId?) -> List<PageId> {
  claim every need in needs { need.is_met_by(result) }
  claim every page in result { is_needed(page, result, needs) }

  (steady, fresh) = (cover(needs, current), cover(needs, none))
  if steady.size <= fresh.size { steady } else { fresh }
}

// Finding the very shortest list is too slow in general. After `start`, this takes the most useful
// page until every need is met, and then drops any page that the others made needless.
fn cover(needs: [Need], start: PageId?) -> List<PageId> {
  claim every need in needs { need.is_met_by(result) }

  // No page could be left out.
  claim every page in result { is_needed(page, result, needs) }

  var chosen: List<PageId> = if start is some(page) { [page] } else { [] }
  while not needs.all(need => need.is_met_by(chosen)) {
    chosen.push(most_useful(needs.filter(need => not need.is_met_by(chosen))))
  }

  while chosen.last_where(page => not is_needed(page, chosen, needs)) is some(found) {
    spare = copy found
    chosen.retain(page => page != spare)
  }

  chosen
}

// Whether there's a fix that can be retested on this page, and on no other chosen one.
fn is_needed(page: PageId, chosen: [PageId], needs: [Need]) -> Bool {
  needs.any(need => need.pages.has(page) and chosen.all(it => it == page or not need.pages.has(it)))
}

// The page that meets the most needs. A tie goes to the one that was added to the sample first.
fn most_useful(needs: [Need]) -> PageId {
  var counts = Map<PageId, Int>()
  for need in needs {
    for page in need.pages { counts.increment(page) }
  }

  counts.keys().min_by(page => (-counts[page], Int(page))) else panic("an unmet need has a page")
}
