import csv
import test_tabs { BrowserTab, css, open_tab }
import ../example { part_address }
import ../steps {
  begin_merge, choose_book, go_to, grid_row, log_fault, log_for, merge, open_fault_count, pick_each,
  problem, retest, start_audit,
}

with test_tabs

// F9, F10 and F11 are one fault, which was logged in three places.
fn with_repeats() -> BrowserTab {
  tab = open_tab("/")
  log_for(tab, ["3.3.2"], "No label", none, page: "Sign in", severity: "Moderate")
  log_for(tab, ["3.3.2"], "Label missing", none, page: "Contact us", severity: "Critical")
  log_for(tab, ["4.1.2"], "Unnamed field", "Text field", page: "Only Payment")
  tab
}

fn question(tab: BrowserTab) -> Text { tab.texts(css("dialog.confirm :is(h2, p)")).join(" ") }

fn facts(tab: BrowserTab, number: Int) -> List<Text> {
  tab.visit("/findings/{number}")
  tab.texts(css("h1, .facts dd"))
}

test "a merge asks about the pages that will newly fail, and one Undo takes it back" {
  set_time_limit(120s)
  tab = with_repeats()
  expect open_fault_count(tab) == "10"
  before = tab.stored(:local, "book")
  begin_merge(tab, [11, 9, 10], "Text field")
  expect question(tab)
    == [
      "Merge F9, F10 and F11 into Text field? They become one fault, F9. These pages will newly fail:",
      "• 3.3.2 Labels or instructions: Home, Search results, Passenger details, Payment, Change booking, Island guide",
      "• 4.1.2 Name, role, value: Sign in, Contact us",
    ].join(" ")
  tab.click(css("dialog.confirm button", text: "Cancel"))
  expect tab.stored(:local, "book") == before and tab.count(css(".chip")) == 3

  tab.click("Merge")
  tab.click("Merge them")
  expect tab.is_visible("Merged into F9, which reaches 8 pages, 4 journeys.")
  expect open_fault_count(tab) == "8"
  tab.click("Undo")
  expect tab.stored(:local, "book") == before and open_fault_count(tab) == "10"
}

test "the merged fault has all their checks, and the places that it leaves are untested" {
  set_time_limit(120s)
  tab = with_repeats()
  merge(tab, [9, 10, 11], "Text field")
  expect facts(tab, 9)[..7] == [
    "No label", "Open", "Critical", "3.3.2 Labels or instructions", "4.1.2 Name, role, value",
    "Text field", "8 pages, 4 journeys",
  ]
  go_to(tab, "Report")
  for page in ["Sign in", "Contact us"] {
    expect tab.texts(css("#untested article", showing: "{page} (own content)"))
      == ["{page} (own content) 1 check 3.3.2 Labels or instructions"]
  }

  log_fault(tab, "Text field", "1.4.3", "The hint is faint")
  expect tab.is_visible("F12 The hint is faint")
}

test "a merge that leaves out a page, or makes a twin, is refused, and says which" {
  set_time_limit(120s)
  tab = with_repeats()
  begin_merge(tab, [9, 10, 11], "Card payment")
  expect problem(tab)
    == "That place leaves out pages that these findings are on. Choose one that's also on Sign in and Contact us."
  tab.click("Cancel")

  log_fault(tab, "Text field", "4.1.2", "No label", only_on: "Home")
  begin_merge(tab, [9, 10, 11], "Text field")
  expect problem(tab)
    == "The merged fault would repeat another finding, and so be counted twice. See F12, in Text field (only on Home)."
  pick_each(tab, "Findings that are one fault", ["F12"])
  tab.click("Merge")
  tab.click("Merge them")
  expect open_fault_count(tab) == "8"
}

test "the form offers only open findings, and asks for two and a place" {
  set_time_limit(120s)
  tab = open_tab("/findings")
  tab.click("Merge findings")
  tab.press_in("Findings that are one fault", "down")
  expect tab.texts(css("[role=option]")).map(it => "{it.first_bytes(2)}")
    == ["F1", "F2", "F3", "F4", "F5", "F6", "F7"]
  pick_each(tab, "Findings that are one fault", ["F2"])
  tab.click("Merge")
  expect problem(tab) == "Pick two or more findings to merge."
  pick_each(tab, "Findings that are one fault", ["F3"])
  tab.click("Merge")
  expect problem(tab) == "Choose the component or the page that has the fault."
}

test "an exception and a claim for just one of them don't cover the merged fault" {
  set_time_limit(120s)
  tab = open_tab("/")
  log_fault(tab, "Date picker", "2.1.1", "Escape does nothing")
  begin_merge(tab, [9, 1], "Date picker")
  expect question(tab).ends_with("They become one fault, F1. No page newly fails.")
  tab.click("Merge them")
  expect [facts(tab, 1)[1], facts(tab, 1)[5]] == ["Open", "6 pages, 2 journeys"]
  expect tab.texts(css(".history li"))
    == ["Dec 14, 2026 · F1 The client claimed a fix. Arrow keys added in release 4.2"]
  expect grid_row(tab, "2.1.1") == "F FFFFPPPUFPFP"
  go_to(tab, "Retest")
  expect tab.texts(css(".visit button")) == ["Retest F3", "Retest F4"]
}

test "an exception and a claim for each of them do" {
  set_time_limit(120s)
  tab = open_tab("/")
  log_fault(tab, "Date picker", "2.1.1", "Escape does nothing")
  tab.click("F9 Escape does nothing")
  tab.click("Record a claimed fix")
  tab.click("Record the claim")
  tab.visit(part_address("Date picker", "Timetables"))
  tab.click("Exception: 2.1.1")
  tab.click(css("dialog label", text: "F9 Escape does nothing"))
  tab.click("Save the exception")

  merge(tab, [1, 9], "Date picker")
  expect [facts(tab, 1)[1], facts(tab, 1)[5]] == ["Fix claimed", "5 pages, 2 journeys"]
  expect tab.texts(css(".history .day")) == ["Dec 14, 2026 · F1", "Mar 1, 2027 · F9"]
  expect grid_row(tab, "2.1.1") == "F FPFFPPPUFPFP"
}

test "a merged fault has all their details and history, in a file too, and is retested as one" {
  set_time_limit(120s)
  tab = open_tab("/")
  merge(tab, [2, 3], "Icon button")
  go_to(tab, "Overview")
  if each(false, true) {
    tab.click("Save to a file")
    start_audit(tab, "Scratch")
    choose_book(tab, tab.downloads()[0].text())
    tab.click("Replace it")
  }

  expect tab.texts(css(".stats dd"))[..2] == ["6", "2 claimed fixed, not yet retested"]
  tab.visit("/findings/2")
  expect tab.has_text(css(".prose"), "A screen reader says only “button”.")
  expect tab.has_text(css(".prose"), "The table is made of divs")
  expect tab.texts(css(".history li")) == [
    "Dec 2, 2026 · F2 The client claimed a fix. Tooltips added",
    "Dec 7, 2026 · F2 Retested on Home: still failing. The tooltips aren't exposed as names",
    "Dec 14, 2026 · F3 The client claimed a fix. Rebuilt as a real table",
  ]

  tab.click("Record a retest")
  tab.type("Retested on", "Home")
  tab.click("It's fixed")
  for code in ["1.3.1", "4.1.2"] { tab.click(css("dialog label", showing: code)) }
  tab.click("Record the retest")
  expect grid_row(tab, "1.3.1") == "U PUUPPPPPPPPP" and grid_row(tab, "4.1.2") == "P PPPPPPPPPPPP"
}

test "the other numbers lead to the merged fault, even after a further merge" {
  set_time_limit(120s)
  tab = with_repeats()
  merge(tab, [10, 11], "Text field")
  merge(tab, [9, 10], "Text field")
  tab.type(css("input[type=search]"), "F11")
  expect tab.texts(css("tbody :is(.row-link, .under)"))
    == ["No label", "Text field", "Also reported as F10 and F11"]

  tab.press("control+k")
  tab.type(css("dialog input"), "F10")
  tab.press("enter")
  expect tab.address() == "/findings/9"
  tab.visit("/findings/11")
  expect tab.address() == "/findings/9"
  expect tab.texts(css("main hgroup > *"))
    == ["Findings / F9", "No label", "Also reported as F10 and F11"]

  tab.click("Withdraw")
  tab.click("Withdraw it")
  tab.visit("/findings/11")
  expect tab.is_visible("There's no such finding")
}

test "the report and the spreadsheet have the merged fault once, with its other numbers" {
  set_time_limit(120s)
  tab = open_tab("/")
  merge(tab, [6, 3, 2], "Site header")
  go_to(tab, "Report")
  expect tab.texts(css("#failures .code")) == ["F1", "F4", "F2", "F5", "F7"]
  expect tab.texts(css("#failures article .muted")) == ["Also reported as F3 and F6"]
  tab.click("Findings as CSV")
  rows = csv.rows(tab.downloads()[0].text(), ',')
  expect rows[0][9] == "Also reported as"
  expect rows[1..].map(row => "{row[0]}:{row[9]}")
    == ["F1:", "F2:F3; F6", "F4:", "F5:", "F7:", "F8:"]

  retest(tab, 2, "It's fixed")
  go_to(tab, "Report")
  expect tab.texts(css("#fixed li"))[0].ends_with("Also reported as F3 and F6")
}

test "a yes doesn't cover what another tab has changed since the question" {
  set_time_limit(120s)
  (tab, other) = (open_tab("/"), open_tab("/"))
  log_fault(tab, "Date picker", "1.3.1", "The days have no headers")
  begin_merge(tab, [2, 3], "Icon button")
  expect question(tab).ends_with("No page newly fails.")

  // Without F9, the merge would newly fail its pages.
  (number, opener, accept) =
    each((9, "Withdraw", "Withdraw it"), (2, "Record a claimed fix", "Record the claim"))
  other.visit("/findings/{number}")
  other.click(opener)
  other.click(accept)

  before = tab.stored(:local, "book")
  tab.click("Merge them")
  expect tab.stored(:local, "book") == before
  expect tab.screen().contains("Another tab has changed the book since you began this")
}
