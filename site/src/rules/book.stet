// An audit together with the client's claims of fixes. Every verdict is worked out from the `Audit`
// alone, and the claims are kept outside it, where no verdict can read them.
import json { Json }
import time
import ./audit {
  Audit, CheckId, PageId, by_number, follows_merge, follows_retest, is_odd_one_out, matches_today,
}
import ./finding { Claim, Entry, FindingId, Place, Retest }
import ./name { Name, read_name }
import ./refusal { Refusal }

pub data Cover is Json {
  title: Text = "",
  client: Text = "",
  auditor: Text = "",
  is_example: Bool = false,
}

// Such as "For Skerray Ferries, by Imani Ross".
pub fn Cover.byline(self) -> Text {
  match (@client.is_empty(), @auditor.is_empty()) {
    (false, false) => "For {@client}, by {@auditor}"
    (false, true) => "For {@client}"
    (true, false) => "By {@auditor}"
    (true, true) => ""
  }
}

pub table Status | label: Str {
  open           | "Open"
  claimed        | "Fix claimed"
  fixed          | "Fixed"
}

pub type Book {
  pub cover: Cover,
  pub audit: Audit,
  pub readonly claims: Map<FindingId, Claim>,  // Those that are waiting for a retest.
  // The page of the latest retest.
  pub readonly retesting_on: PageId? = none,
}

pub Book is Json { is_saved = true }

pub fn Book.new(cover: Cover = Cover {}, audit: Audit = Audit()) -> Book {
  Book { cover, audit, claims: Map() }
}

pub fn Book.status(self, id: FindingId) -> Status {
  require @audit.findings.has(id)
  claim (result == :fixed) == not @audit.findings[id].is_open()

  if not @audit.findings[id].is_open() { return :fixed }
  if @claims.has(id) { :claimed } else { :open }
}

// Only an open fault has a claim waiting. A book that broke this couldn't be read back.
fn Book.claims_are_open(self) -> Bool {
  @claims.all((id, _) => @audit.findings.get(id)?.is_open() == true)
}

spec fn keeps_other_claims(was: Book, now: Book, id: FindingId) -> Bool {
  (every other: FindingId {
    other == id or now.claims.get(other) == was.claims.get(other)
  }) and (now.claims_are_open() or not was.claims_are_open())
}

pub fn Book.claim_fix(edit self, id: FindingId, statement: Claim) {
  // A claim of a fix changes no verdict.
  claim identical(@audit, old @audit)
  claim succeeds == (@audit.findings.get(id) is some(finding) and finding.is_open())
  claim if succeeds { @claims.get(id) == statement }
  claim keeps_other_claims(old self, self, id)

  finding = @audit.findings.get(id) else fail Refusal.gone
  if not finding.is_open() { fail Refusal.already_fixed }
  @claims[id] = statement
}

pub fn Book.drop_claim(edit self, id: FindingId) {
  claim identical(@audit, old @audit)
  claim not @claims.has(id) and keeps_other_claims(old self, self, id)

  @claims.retain((other, _) => other != id)
}

// Records what the auditor saw when she tried a finding again. Whatever that was, it answers the
// claim that was waiting. `passing` has the checks that she says she's tested the whole of there,
// and that pass.
pub fn Book.retest(
  edit self,
  id: FindingId,
  page: PageId?,
  day: time.Date,
  is_fixed: Bool,
  passing: [CheckId] = [],
  note: Str = "",
) {
  claim if fails { identical(self, old self) }
  claim if succeeds {
    @audit.findings[id].is_open() == not is_fixed and not @claims.has(id)
  }

  claim keeps_other_claims(old self, self, id)
  claim if succeeds { follows_retest(old @audit, @audit, id, is_fixed, passing) }

  // Closing a fault records the pages that it has.
  claim if succeeds and is_fixed and (old @audit).findings[id].is_open() {
    @audit.pages_when_fixed.get(id) is some(had) and matches_today(old @audit, id, had)
  }

  claim identical(@audit.exceptions, old @audit.exceptions)
  claim every other, finding in old @audit.findings {
    other == id or @audit.findings.get(other) == finding
  }

  // Nothing gains a result unless she says that the whole of that very check passes.
  claim every (subject, check), outcome in @audit.results {
    (old @audit).results.get((subject, check)) == outcome or (is_fixed and passing.has(check))
  }

  // A result can only take the place of a failure, and never of what was untested.
  claim every (subject, check), outcome in @audit.results {
    (old @audit).results.get((subject, check)) == outcome
      or (old @audit).has_own_fault(subject, check)
  }

  claim if page is some(tried) and (old @audit).occurs_today(id, tried) {
    fails
      == if is_fixed {
        (old @audit).findings[id].is_open() and is_odd_one_out(old @audit, id, tried)
      } else {
        not (old @audit).duplicates_if_reopened(id).is_empty()
      }
  }

  // A page that never had the fault can't show that it's been fixed.
  claim if succeeds and page is some(tried) { (old @audit).occurs_today(id, tried) }
  claim if succeeds and page is none { (old @audit).pages_today(id).is_empty() }

  // Nor can one where the component is different.
  claim if succeeds and page is some(tried) and is_odd_one_out(old @audit, id, tried) {
    @audit.findings[id].is_open() or not (old @audit).findings[id].is_open()
  }

  if not @audit.findings.has(id) { fail Refusal.gone }
  page_name: Text? = match page {
    some(tried) if @audit.occurs_today(id, tried) => @audit.pages[tried].name
    none if @audit.pages_today(id).is_empty() => none
    else => fail Refusal.not_there_today
  }

  closes = is_fixed and @audit.findings[id].is_open()
  if closes and page is some(tried) and not @audit.closing_pages(id).has(tried) {
    fail Refusal.differs_here
  }

  seen = Retest { day, page: page_name, is_fixed, note, answers: @claims.get(id) }
  @audit.add_retest(id, seen, passing)
  @retesting_on = page
  @claims.retain((other, _) => other != id)
}

pub fn Book.withdraw_finding(edit self, id: FindingId) {
  claim identical(@audit.results, old @audit.results)
  claim identical(@audit.exceptions, old @audit.exceptions)
  claim not @audit.findings.has(id) and not @claims.has(id)
  claim keeps_other_claims(old self, self, id)
  claim every other, finding in old @audit.findings {
    other == id or @audit.findings.get(other) == finding
  }

  @audit.withdraw_finding(id)
  @drop_claim(id)
}

// A finding's claims and retests, as they were recorded, or by date if it's a merged one.
pub fn Book.history(self, id: FindingId) -> List<Entry> {
  finding = @audit.findings.get(id) else return []
  var entries = finding.past(id)
  if @claims.get(id) is some(statement) { entries.push(statement.entry(id)) }
  if finding.is_merged() { entries.sort_by(entry => entry.day()) }
  entries
}

// Which of these findings has the claim that would stay waiting if they were merged.
fn Book.latest_claimed(self, ids: Set<FindingId>) -> FindingId? {
  claim match result {
    some(latest) => ids.has(latest)
      and every id in ids { @claims.has(id) and @claims[id].day <= @claims[latest].day }
    none => ids.is_empty() or any id in ids { not @claims.has(id) }
  }

  if not ids.all(id => @claims.has(id)) { return none }
  ids.keys().max_by(id => (@claims[id].day, Int(id)))
}

// Makes one open fault of several, and returns its number.
pub fn Book.merge(edit self, ids: Set<FindingId>, place: Place) -> FindingId {
  claim if fails { identical(self, old self) }
  claim if succeeds { follows_merge(old @audit, @audit, ids, place, result) }

  // One claim is left waiting, and only if each had one. It's the latest of those.
  claim if succeeds {
    every id in ids {
      @claims.has(id) == (id == result and every part in ids { (old @claims).has(part) })
    }
  }

  claim if succeeds and @claims.get(result) is some(left) {
    (every id in ids { (old @claims)[id].day <= left.day }) and any id in ids {
      left == Claim { ..(old @claims)[id], made_for: left.made_for }
    }
  }

  claim every other: FindingId {
    ids.has(other) or @claims.get(other) == (old @claims).get(other)
  }

  claim @claims_are_open() or not (old self).claims_are_open()

  latest = @latest_claimed(ids)
  waiting = latest.map(id => Claim { ..copy @claims[id], made_for: @claims[id].made_for else id })
  history = by_number(ids).flat_map(id => {
    finding = @audit.findings.get(id) else fail Refusal.gone
    if id == latest { finding.past(id) } else { @history(id) }
  })

  kept = @audit.merge_findings(ids, place, history)
  prove @audit.findings.has(kept) and @audit.findings[kept].is_open()
  prove every id, _ in @claims {
    ids.has(id) or @audit.findings.get(id)?.is_open() == (old @audit).findings.get(id)?.is_open()
  }

  @claims.retain((id, _) => not ids.has(id))
  if waiting is some(statement) { @claims[kept] = statement }
  kept
}

// Reads a book that was saved as JSON. It's none if that's damaged, or breaks a claim of Audit's.
pub fn read_book(text: Str) -> Book? {
  claim if result is some(opened) { opened.claims_are_open() }
  claim if result is some(opened) {
    every id, finding in opened.audit.findings {
      finding.is_open() or opened.audit.pages_when_fixed.has(id)
    }
  }

  var book = try json.try_decode<Book>(text)
  book.audit.record_missing_pages()
  has_blank_name = names_in(book.audit).any(name => read_name(name) is none)
  if book.claims_are_open() and not has_blank_name { book } else { none }
}

// A Name can be all white space, which no form would let through.
fn names_in(audit: Audit) -> List<Name> {
  audit.checks.values().flat_map(check => [check.code, check.title])
    + audit.components.map((_, component) => component.name)
    + audit.pages.map((_, page) => page.name)
    + audit.journeys.map((_, journey) => journey.name)
    + audit.exceptions.map((_, exception) => exception.reason)
    + audit.findings.map((_, finding) => finding.fault.title)
}
