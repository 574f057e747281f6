import csv
import test_tabs { BrowserTab, css, open_tab }
import ../steps { go_to, grid_row, log_fault, retest }

with test_tabs

test "each failure is listed once with all its locations, claimed or not" {
  tab = open_tab("/report")
  expect tab.texts(css("#failures .code")) == ["F1", "F4", "F2", "F6", "F3", "F5", "F7"]
  expect tab.texts(css("#failures article:first-of-type :is(.badge, dt, dd)")) == [
    "Fix claimed",
    "Check",
    "2.1.1 Keyboard",
    "Found in",
    "Date picker",
    "5 pages",
    "Home, Search results, Passenger details, Change booking, Island guide",
    "2 journeys",
    "Book a crossing, Change a booking",
  ]
}

test "the untested areas are apart from the failures, even on pages that have failed" {
  tab = open_tab("/report")
  expect tab.texts(css("#untested :is(h3, dd)")) == [
    "Fare table",
    "1.4.10 Reflow",
    "Timetables, Search results",
    "Route map",
    "1.4.10 Reflow; 2.5.8 Target size",
    "Island guide",
    "My bookings (own content)",
    "1.4.10 Reflow; 2.1.1 Keyboard; 2.5.8 Target size",
  ]
  tab.click("Fare table")
  tab.click("Passed: 1.4.10")
  go_to(tab, "Report")
  expect tab.texts(css("#untested h3")) == ["Route map", "My bookings (own content)"]
}

// The components under Untested areas, each with its checks and its pages.
fn untested_components(tab: BrowserTab) -> List<Text> {
  go_to(tab, "Report")
  tab.texts(css("#untested article:has([href^='/components']) :is(h3, dd)"))
}

test "what a fault fails on one page isn't untested there, until the fault is gone" {
  set_time_limit(120s)
  tab = open_tab("/components")
  route_map: List<Text> = ["Route map", "2.5.8 Target size", "Island guide"]
  log_fault(tab, "Route map", "1.4.10", "The map is cut off", only_on: "Island guide")
  expect untested_components(tab)[3..] == route_map
  log_fault(tab, "Fare table", "1.4.10", "Prices are cut off", only_on: "Timetables")
  expect untested_components(tab)[..3] == ["Fare table", "1.4.10 Reflow", "Search results"]

  retest(tab, 10, "It's fixed")
  expect untested_components(tab)[..3]
    == ["Fare table", "1.4.10 Reflow", "Timetables, Search results"]
  expect untested_components(tab)[3..] == route_map
  expect grid_row(tab, "1.4.10") == "F PUUPPPPUPPFP"
}

test "the report has the plan, every verdict, the exceptions and what's been fixed" {
  tab = open_tab("/report")
  expect tab.texts(css("#retest h3 a")) == ["Search results", "Payment"]
  expect tab.texts(css("#journeys .verdict")) == ["Failed", "Failed", "Untested", "Passed"]
  expect tab.texts(css("#checks .verdict")).map(it => "{it.first_bytes(1)}").join("")
    == "FNFFUFFPUFPF"
  expect tab.texts(css("#sample .verdict")).map(it => "{it.first_bytes(1)}").join("")
    == "FFFFFFPUFPFP"
  expect tab.texts(css("#exceptions li")) == [
    "Date picker on Timetables, for 2.1.1 Keyboard Here it falls back to the browser's own date field Passed",
  ]
  expect tab.texts(css("#fixed li"))
    == ["F8 Footer links hide the focus outline Retested on Home, Dec 7, 2026"]
}

test "the spreadsheet has one row for each finding" {
  tab = open_tab("/report")
  tab.click("Findings as CSV")
  rows = csv.rows(tab.downloads()[0].text(), ',')
  expect rows.size == 9 and tab.downloads()[0].body.starts_with("\u{feff}")
  expect rows[3][..8] == [
    "F3",
    "Fares aren't tied to their headers",
    "Fix claimed",
    "Moderate",
    "1.3.1 Info and relationships",
    "Fare table",
    "Timetables; Search results",
    "Book a crossing",
  ]
}
