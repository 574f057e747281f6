// No answer in one tab erases or overrules what another has recorded since the question.
import test_tabs { BrowserTab, css, open_tab }
import time
import ./dialogs { Dialog }
import ./example { check_id, component_id, example_book, journey_id, page_id }
import ./rules/book { Book }
import ./rules/finding { Claim, FindingId }
import ./steps { out_of_date, problem, retest, save_elsewhere, saved_book, status }

with test_tabs

fn last_event(tab: BrowserTab) -> Text? { tab.texts(css(".history li > div")).last() }

test "a finding isn't withdrawn once another tab has retested it" {
  set_time_limit(120s)
  (tab, other) = (open_tab("/findings/2"), open_tab("/"))
  tab.click("Withdraw")
  retest(other, 2, "It's fixed", note: "Named now")
  tab.click("Withdraw it")
  expect tab.is_visible(out_of_date)
  for shown in [tab, other] {
    expect status(shown) == "Fixed" and last_event(shown) == "Retested on Home: fixed. Named now"
  }
}

test "a finding is still withdrawn after another tab has recorded a claim for another" {
  (tab, other) = (open_tab("/findings/2"), open_tab("/findings/6"))
  tab.click("Withdraw")
  other.click("Record a claimed fix")
  other.click("Record the claim")
  tab.click("Withdraw it")
  expect tab.texts(css("tbody td:first-child")) == ["F1", "F3", "F4", "F5", "F6", "F7", "F8"]
}

test "a client's file makes no claim over another tab's retest, until it's read again" {
  set_time_limit(120s)
  (tab, other) = (open_tab("/findings"), open_tab("/"))
  Dialog.read_csv.fill_in(tab)
  retest(other, 2, "It still fails")
  tab.click("Accept the changes")
  expect problem(tab) == out_of_date
  expect status(other) == "Open" and last_event(other) == "Retested on Home: still failing."

  tab.click("Cancel")
  Dialog.read_csv.fill_in(tab)
  tab.click("Accept the changes")
  expect status(other) == "Fix claimed"
}

test "the book isn't replaced once another tab has changed it, until she begins again" {
  set_time_limit(120s)
  dialog = each(Dialog.new_audit, Dialog.open_file)
  (tab, other) = (open_tab("/"), open_tab("/"))
  dialog.fill_in(tab)
  retest(other, 2, "It's fixed")
  tab.click(dialog.accept)
  expect tab.is_visible(out_of_date)
  if dialog == :new_audit {
    tab.click(dialog.accept)
    expect problem(tab) == out_of_date
    tab.click("Cancel")
  }

  expect tab.texts(css("h1")) == ["Booking site audit"] and status(other) == "Fixed"
  dialog.fill_in(tab)
  tab.click(dialog.accept)
  expect tab.texts(css("h1")) == ["Library"]
}

// What the other tab records meanwhile. The first three are about F2.
type Work = fixed | still_failing | claimed | other_retest | result | removal

fn Work.book(self) -> Book {
  (day, home) = (time.Date.of(2027, 1, 8) else panic("that's a date"), page_id("Home"))
  var book = example_book()
  match self {
    :fixed | :still_failing => book.retest(FindingId(2), home, day, self == :fixed, note: "Theirs")
    :claimed => book.claim_fix(FindingId(2), Claim { day, note: "Theirs" })
    :other_retest => book.retest(FindingId(5), home, day, true, note: "Theirs")
    :result =>
      book.audit.record(:component(component_id("Fare table")), check_id("1.4.10"), :passed)
    :removal => book.audit.remove_journey(journey_id("Show my tickets"))
  }

  book
}

// Whether `now` still has this work, and hasn't put a claim that was made earlier after it.
fn Work.stands_in(self, now: Book) -> Bool {
  theirs = @book()
  match self {
    :result =>
      now.audit.results.get((:component(component_id("Fare table")), check_id("1.4.10"))) == :passed
    :removal => now.audit.journeys == theirs.audit.journeys
    else => {
      id = FindingId(if self == :other_retest { 5 } else { 2 })
      theirs.history(id).all(entry => now.history(id).has(entry))
        and (not now.claims.has(id) or now.claims.get(id) == theirs.claims.get(id))
    }
  }
}

const reaching_f2 = Dialog.all.filter(dialog => dialog.reaches_f2)

fn Work.stops(self, dialog: Dialog) -> Bool {
  match dialog {
    :new_audit | :open_file => true
    :withdraw | :claim_f2 | :read_csv => self is :fixed | :still_failing | :claimed
    :merge => self is :fixed | :claimed
    :edit_f2 | :retest_f2 => self == :claimed
    else => panic("say which work stops {dialog.name}")
  }
}

test "whatever she's answering, the work that another tab has saved since still stands" {
  set_time_limit(120s)
  (dialog, is_heard) = (each(reaching_f2), each(true, false))
  for work in Work.all {
    tab = open_tab(dialog.address, browser: work.name)
    dialog.fill_in(tab)
    save_elsewhere(tab, work.book(), is_heard: is_heard)
    tab.click(dialog.accept)
    now = saved_book(tab) else panic("it's a book")
    expect work.stands_in(now)

    // It's refused only where the two could clash, and then she's told why.
    is_refused = work.stops(dialog)
    expect (now == work.book()) == is_refused
    expect (tab.is_visible(out_of_date) or problem(tab) != "") == is_refused
    tab.close()
  }
}
