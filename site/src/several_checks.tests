// One fault that fails several checks, from the form that logs it to the report.
import csv
import test_tabs { BrowserTab, css, open_tab }
import ./example { check_address, component_address }
import ./steps {
  begin_retest, claim_fix, go_to, grid_row, log_fault, log_for, make_exception, open_fault_count,
  pick_each, problem, whole_check, withdraw,
}

with test_tabs

const title = "Fields have no label"

const three_codes: List<Text> = ["1.3.1", "3.3.2", "4.1.2"]

const all_three =
  "1.3.1 Info and relationships; 3.3.2 Labels or instructions; 4.1.2 Name, role, value"

fn with_f9() -> BrowserTab {
  tab = open_tab("/")
  log_for(tab, ["4.1.2", "1.3.1", "3.3.2"], title, "Text field")
  tab
}

// A page's verdicts for those three checks, as letters.
fn three_verdicts(tab: BrowserTab, page: Str) -> Text {
  rows = three_codes.map(code => grid_row(tab, code))
  column = tab.texts(css(".grid .page")).find(page) else panic("the grid has no such page")
  rows.map(row => "{Char(row[column + 2])}").join("")
}

fn f9_in_report(tab: BrowserTab) -> List<Text> {
  go_to(tab, "Report")
  tab.texts(css("#failures article:has([href='/findings/9']) :is(dt, dd)"))
}

fn f9_in_spreadsheet(tab: BrowserTab) -> List<Text> {
  go_to(tab, "Report")
  tab.click("Findings as CSV")
  rows = csv.rows(tab.downloads()[tab.downloads().size - 1].text(), ',')
  expect rows.size == 10
  rows[9]
}

test "a fault with three checks is counted once, and shown with them all in checklist order" {
  set_time_limit(120s)
  tab = with_f9()
  expect tab.is_visible("Logged F9, which reaches 8 pages, 4 journeys.")
  expect tab.texts(css("tbody tr:last-child td"))[2] == all_three
  expect open_fault_count(tab) == "8" and three_verdicts(tab, "Sign in") == "FFF"
  tab.click(css(".explorer button", showing: title))
  expect tab.is_visible("Fails {all_three}")

  expect f9_in_report(tab)[..5] == ["Checks", all_three, "Found in", "Text field", "8 pages"]
  expect f9_in_report(tab)[6] == "4 journeys"
  expect f9_in_spreadsheet(tab)[..5] == ["F9", title, "Open", "Serious", all_three]
  tab.visit("/findings/9")
  expect tab.texts(css(".facts a")).join("; ") == all_three
}

test "it's listed under each of its checks, none of which can be removed" {
  set_time_limit(120s)
  tab = with_f9()
  for code in three_codes {
    tab.visit(check_address(code))
    expect tab.count(css(".fault-link", text: "F9 {title}")) == 8
    tab.click("Remove {code}")
    expect tab.has_text(css(".toasts"), "Findings are recorded against this")
  }

  go_to(tab, "Checklist")
  open_faults = tab.texts(css("tbody td:nth-child(3)"))
  expect [open_faults[2], open_faults[10], open_faults[11]] == ["2", "1", "2"]
}

test "it isn't logged again for any of them" {
  set_time_limit(120s)
  tab = with_f9()
  log_for(tab, ["1.4.3", "3.3.2"], title, "Text field")
  expect problem(tab)
    == "That fault is already in the book. If it has come back, record a retest of it."
  expect tab.texts(css(".already li")).map(it => "{it.first_bytes(2)}") == ["F9", "F5"]
}

test "a check that's typed but not picked isn't quietly left out" {
  set_time_limit(120s)
  tab = open_tab(component_address("Text field"))
  tab.click("Log a fault: 3.3.2")
  tab.type("What's wrong", title)
  tab.type("Checks that it fails", "4.1.2")
  tab.press("tab")
  tab.click("Log it")
  expect problem(tab) == "Pick “4.1.2” from its list, or clear it."
  tab.type("Checks that it fails", "role")
  tab.press("enter")
  tab.press("tab")
  tab.click("Log it")
  expect three_verdicts(tab, "Sign in") == "PFF"
}

test "a retest asks about each check whose last fault it closes, and passes only those ticked" {
  set_time_limit(120s)
  tab = with_f9()
  log_fault(tab, "Text field", "1.3.1", "Hints aren't tied to fields")
  claim_fix(tab, 9)
  go_to(tab, "Retest")
  expect tab.count(css(".visit [href='/findings/9']")) == 1

  tab.click("Retest F9")
  tab.type("Retested on", "Sign in")
  tab.click("It's fixed")
  questions = tab.texts(css("dialog label:has([type=checkbox])"))
  expect questions.size == 2 and tab.count(css("dialog [type=checkbox]:checked")) == 0
  expect questions[0].starts_with("I've tested the whole of 3.3.2 Labels or instructions on Text")
  expect questions[1].starts_with("I've tested the whole of 4.1.2 Name, role, value on Text field")
  tab.click(css("dialog label", text: questions[0]))
  tab.click("Record the retest")
  expect three_verdicts(tab, "Sign in") == "FPU"

  begin_retest(tab, 9, "It still fails")
  expect tab.count(whole_check) == 0
  tab.click("Record the retest")
  expect three_verdicts(tab, "Sign in") == "FFF"

  withdraw(tab, 9)
  expect three_verdicts(tab, "Sign in") == "FUU"
}

fn location(tab: BrowserTab, number: Int, page: Str) -> Text {
  tab.visit("/findings/{number}")
  tab.texts(css("[aria-label=Pages] a", showing: page)).join("")
}

test "an exception lifts only its own check, and its page can't close the fault" {
  set_time_limit(120s)
  tab = with_f9()
  make_exception(tab, "Contact us", "Text field", "3.3.2", "It passes here")
  expect three_verdicts(tab, "Contact us") == "FPF"
  marked = "Contact us (1.3.1 and 4.1.2 only)"
  expect f9_in_report(tab)[4] == "8 pages"
  expect f9_in_report(tab)[5].ends_with("Island guide, {marked}")
  expect f9_in_spreadsheet(tab)[6].ends_with("Island guide; {marked}")
  expect location(tab, 9, "Contact us") == "Contact us 1.3.1 and 4.1.2 only"
  expect location(tab, 9, "Sign in") == "Sign in"

  tab.click("Record a retest")
  tab.type("Retested on", "Contact us")
  tab.click("It's fixed")
  tab.click("Record the retest")
  expect problem(tab).starts_with("The component has an exception on that page")
}

test "a page is no location once its exceptions lift every check" {
  set_time_limit(120s)
  tab = with_f9()
  for code in ["3.3.2", "1.3.1", "4.1.2"] {
    make_exception(tab, "Contact us", "Text field", code, "It passes here")
  }

  expect location(tab, 9, "Contact us") == "Contact us exception"
  expect tab.texts(css(".facts dd")).last() == "7 pages, 3 journeys"
  go_to(tab, "Journeys")
  expect tab.texts(css("main h2")).last() == "Ask about a cancellation Passed"
}

test "a check says which fault fails it, when that's on a page only for its other checks" {
  set_time_limit(120s)
  tab = open_tab("/")
  log_for(tab, ["1.2.2", "2.1.1"], "The tour can't be followed", "Route map")
  make_exception(tab, "Island guide", "Route map", "1.2.2", "It passes here")
  tab.visit(check_address("1.2.2"))
  expect tab.texts(css("h1, .alert a"))
    == ["1.2.2 Captions Failed", "F9 The tour can't be followed"]
}

fn change_checks(tab: BrowserTab, number: Int, add: [Text] = [], take_off: [Text] = []) {
  tab.visit("/findings/{number}")
  tab.click("Edit")
  for name in take_off {
    at = tab.texts(css(".chip")).find("{name} ×") else panic("it has that check")
    tab.click(css(".chip:nth-child({at + 1}) .chip-remove"))
  }

  if not add.is_empty() { pick_each(tab, "Checks that it fails", add) }
  tab.click("Save")
}

test "adding a check is like logging the fault for it, and taking one off like withdrawing it" {
  set_time_limit(120s)
  tab = open_tab("/")
  change_checks(tab, 1, add: ["4.1.2"])
  expect tab.texts(css(".facts dd")) == [
    "Fix claimed",
    "Critical",
    "2.1.1 Keyboard",
    "4.1.2 Name, role, value",
    "Date picker",
    "6 pages, 2 journeys",
  ]
  expect location(tab, 1, "Timetables") == "Timetables 4.1.2 only"
  expect open_fault_count(tab) == "7" and grid_row(tab, "2.1.1") == "F FPFFPPPUFPFP"

  change_checks(tab, 1, take_off: ["2.1.1 Keyboard"])
  expect grid_row(tab, "2.1.1") == "U UPUUPPPUUPUP"
  change_checks(tab, 1, add: ["2.1.1"])
  expect tab.texts(css(".history li")).size == 1
  expect grid_row(tab, "2.1.1") == "F FFFFPPPUFPFP"

  change_checks(tab, 1, take_off: ["2.1.1 Keyboard", "4.1.2 Name, role, value"])
  expect problem(tab) == "Choose at least one check that it fails."
}

test "a fixed fault's wording can be changed, and its checks can't" {
  tab = open_tab("/findings/8")
  tab.click("Edit")
  expect tab.is_visible("A fixed fault's checks can't change.") and tab.count(css(".picker")) == 0
  tab.type("What's wrong", "No outline")
  tab.click("Save")
  expect tab.texts(css("h1, .facts a")) == ["No outline", "2.4.7 Focus visible"]
}

test "a change of checks that makes a repeat or a twin is refused, and names it" {
  set_time_limit(120s)
  (page, place) =
    each(("Every page that has it", "Text field"), ("Only Home", "Text field (only on Home)"))
  tab = with_f9()
  log_for(tab, ["1.4.3"], title, "Text field", page: page)
  change_checks(tab, 9, add: ["1.4.3"])
  expect problem(tab).starts_with("That fault is already")
  expect problem(tab).ends_with("See F10, in {place}.")
}
