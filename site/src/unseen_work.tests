// No answer in one tab erases or overrules what another has recorded since the question.
import json
import test_tabs { BrowserTab, css, open_tab }
import ./rules/book { Book, Cover }
import ./steps { choose_file, out_of_date, problem, retest }

with test_tabs

fn status(tab: BrowserTab) -> Text { tab.texts(css(".facts .badge")).join(" ") }
fn last_event(tab: BrowserTab) -> Text? { tab.texts(css(".history li > div")).last() }

test "a finding isn't withdrawn once another tab has retested it" {
  (tab, other) = (open_tab("/findings/2"), open_tab("/"))
  tab.click("Withdraw")
  retest(other, 2, "It's fixed", note: "Named now")
  tab.click("Withdraw it")
  expect tab.is_visible(out_of_date)
  for shown in [tab, other] {
    expect status(shown) == "Fixed" and last_event(shown) == "Retested on Home: fixed. Named now"
  }
}

test "a finding is still withdrawn after another tab has recorded a claim for another" {
  (tab, other) = (open_tab("/findings/2"), open_tab("/findings/6"))
  tab.click("Withdraw")
  other.click("Record a claimed fix")
  other.click("Record the claim")
  tab.click("Withdraw it")
  expect tab.texts(css("tbody td:first-child")) == ["F1", "F3", "F4", "F5", "F6", "F7", "F8"]
}

test "a client's file makes no claim over another tab's retest, until it's read again" {
  (tab, other) = (open_tab("/findings"), open_tab("/"))
  choose_file(tab, "findings.csv", "Finding,Status\nF2,Fix claimed")
  retest(other, 2, "It still fails")
  tab.click("Accept the changes")
  expect problem(tab) == out_of_date
  expect status(other) == "Open" and last_event(other) == "Retested on Home: still failing."

  tab.click("Cancel")
  choose_file(tab, "findings.csv", "Finding,Status\nF2,Fix claimed")
  tab.click("Accept the changes")
  expect status(other) == "Fix claimed"
}

// Gives the button that goes ahead.
fn begin_replacing(tab: BrowserTab, is_from_file: Bool) -> Str {
  if is_from_file {
    choose_file(tab, "book.json", json.encode(Book(Cover { title: "Library" })))
    return "Replace it"
  }

  tab.click("Start a new audit")
  tab.type("Title", "Library")
  "Start it"
}

test "the book isn't replaced once another tab has changed it, until she begins again" {
  is_from_file = each(false, true)
  (tab, other) = (open_tab("/"), open_tab("/"))
  accept = begin_replacing(tab, is_from_file)
  retest(other, 2, "It's fixed")
  tab.click(accept)
  expect tab.is_visible(out_of_date)
  if not is_from_file {
    tab.click(accept)
    expect problem(tab) == out_of_date
    tab.click("Cancel")
  }

  expect tab.texts(css("h1")) == ["Booking site audit"] and status(other) == "Fixed"
  tab.click(begin_replacing(tab, is_from_file))
  expect tab.texts(css("h1")) == ["Library"]
}
