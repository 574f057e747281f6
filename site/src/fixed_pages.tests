// A fixed fault's pages are those that it had when it was closed.
import csv
import test_tabs { BrowserTab, css, open_blank_tab, open_tab }
import ./example { check_id, page_id, part_address }
import ./steps { choose_book, go_to, log_for, make_exception, open_row, retest, status, take_off }

with test_tabs

// The Pages and Journeys cells of a finding's row in the CSV, once its screen and the list of
// findings have been seen to agree with them.
fn exported(tab: BrowserTab, number: Int) -> (Text, Text) {
  go_to(tab, "Report")
  tab.click("Findings as CSV")
  file = tab.downloads().last() else panic("it's been downloaded")
  row = csv.rows(file.text(), ',')[number]
  pages = row[6].split_text("; ").list().map(it => it.replace("(", "").replace(")", ""))

  go_to(tab, "Findings")
  expect tab.texts(css("tbody tr:nth-child({number}) td"))[4] == "{pages.size}"
  tab.click(css(".row-link[href='/findings/{number}']"))
  if pages.size > 10 { tab.click("Show them all") }
  expect tab.texts(css("[aria-label=Pages] a")).sorted() == pages.sorted()
  expect tab.texts(css(".facts dd")).last()?.starts_with("{pages.size} page") == true
  (copy row[6], copy row[7])
}

fn remove_exception(tab: BrowserTab, address: Str, code: Str) {
  tab.visit(address)
  tab.click("Exception: {code}")
  tab.click("Remove the exception")
}

// A new page starts with Site header and Site footer.
fn add_freight(tab: BrowserTab) {
  go_to(tab, "Pages")
  tab.click("Add a page")
  tab.type("Name", "Freight")
  tab.click("Save")
}

const picker_pages = "Home; Search results; Passenger details; Change booking; Island guide"
const all_pages = "Home; Timetables; Search results; Passenger details; Payment; Confirmation; Sign in; My bookings; Change booking; Service updates; Island guide; Contact us"

test "a page whose exception is removed doesn't join a fixed fault, until that's reopened" {
  set_time_limit(120s)
  tab = open_tab("/")
  retest(tab, 1, "It's fixed")
  remove_exception(tab, part_address("Date picker", "Timetables"), "2.1.1")
  expect exported(tab, 1) == (picker_pages, "Book a crossing; Change a booking")
  tab.reload()
  expect exported(tab, 1).0 == picker_pages

  go_to(tab, "Overview")
  tab.click("Save to a file")
  other = open_tab("/", browser: "laptop")
  choose_book(other, tab.downloads()[2].text())
  other.click("Replace it")
  expect exported(other, 1).0 == picker_pages

  retest(other, 1, "It still fails")
  expect status(other) == "Open"
  expect exported(other, 1).0 == picker_pages.replace("Home", "Home; Timetables")
}

test "a new page doesn't join a fixed fault, even by a retest there, and a removed one leaves" {
  set_time_limit(120s)
  tab = open_tab("/")
  add_freight(tab)
  expect exported(tab, 8).0 == all_pages
  tab.click("Record a retest")
  tab.type("Retested on", "Freight")
  tab.click("It's fixed")
  expect not tab.has_text(css("dialog"), "13 pages")
  tab.click("Record the retest")
  expect tab.texts(css(".history strong")).last() == "Retested on Freight: fixed."

  open_row(tab, "Pages", "Timetables")
  tab.click("Remove Timetables")
  tab.click("Remove it")
  open_row(tab, "Pages", "Contact us")
  tab.click("Edit Contact us")
  tab.type("Name", "Help")
  tab.click("Save")
  expect exported(tab, 8).0 == all_pages.replace("Timetables; ", "").replace("Contact us", "Help")
}

test "a fixed fault keeps a page that its component has left, and that page's journey" {
  set_time_limit(120s)
  tab = open_tab("/")
  retest(tab, 4, "It's fixed")
  take_off(tab, "Card payment", "Payment")
  expect exported(tab, 4) == ("Payment", "Book a crossing")
  expect tab.texts(css("[aria-label=Journeys] a")) == ["Book a crossing 1 of 5 steps"]
}

test "the diagram still leads to a page that a nested component has left" {
  set_time_limit(120s)
  tab = open_tab("/")
  retest(tab, 1, "It's fixed")
  take_off(tab, "Passenger form", "Passenger details")
  tab.visit("/findings/1")
  expect tab.texts(css("[aria-label='Carried by'] a"))
    == ["Sailing search", "Directly on the page", "No longer on the page", "Passenger form"]
  expect tab.texts(css("[aria-label=Pages] a"))[4..]
    == ["Timetables exception", "Passenger details"]
  expect tab.count(css(".wires:nth-child(4) path")) == 7
}

test "a fixed fault still says which of its checks a page had" {
  set_time_limit(120s)
  tab = open_tab("/")
  log_for(tab, ["1.2.2", "2.4.7"], "The video has no controls", "Route map")
  make_exception(tab, "Island guide", "Route map", "1.2.2", "The check doesn't apply here")
  retest(tab, 9, "It's fixed")
  remove_exception(tab, part_address("Route map", "Island guide"), "1.2.2")
  expect exported(tab, 9).0 == "Island guide (2.4.7 only)"
}

test "a fixed fault's pages are saved under the key that earlier books have them under" {
  tab = open_tab("/")
  retest(tab, 4, "It's fixed")
  record = "[4,[[{page_id("Payment")},[{check_id("3.3.1")}]]]]"
  after_key = tab.stored(:local, "book")?.cut_text(`"closed_on":`).1
  expect after_key?.contains(record) == true
}

// This is the example, as it was saved before a fixed fault's pages were.
const earlier_book: Str = embed "golden/no_fixed_pages.json"

test "a fixed fault in an earlier book keeps the pages that it has when that's opened" {
  set_time_limit(120s)
  tab = open_blank_tab()
  if each(true, false) {
    tab.store(:local, "book", earlier_book)
    tab.visit("/")
  } else {
    tab.visit("/")
    choose_book(tab, earlier_book)
    tab.click("Replace it")
  }

  add_freight(tab)
  tab.reload()
  expect exported(tab, 8).0 == all_pages and tab.count(css(".unreadable")) == 0
}
