import test_tabs { BrowserTab, css, open_tab }
import ./example { check_address, component_address, part_address }
import ./steps { go_to, grid_row, open_part, open_row, pick, start_audit, whole_check }

with test_tabs

const screens: List<Text> = [
  "/", "/checklist", "/pages", "/components", "/journeys", "/findings", "/retest", "/report",
]

test "an address that leads nowhere says so, and offers a way back" {
  tab = open_tab("/nowhere")
  expect tab.is_visible("There's no such screen")
  tab.click("Go to the overview")
  expect tab.texts(css("h1")) == ["Booking site audit"]
}

fn add_page(tab: BrowserTab, name: Str) {
  go_to(tab, "Pages")
  tab.click("Add a page")
  tab.type("Name", name)
  pick(tab, "Components on it", "Booking form")
  tab.click("Save")
}

test "an audit goes from an empty book to a pass" {
  set_time_limit(120s)
  tab = open_tab("/")
  start_audit(tab, "Clinic")
  tab.click("Enter your checklist")
  tab.click("Add checks")
  tab.type(css("textarea"), "K1 Works by keyboard")
  tab.click("Add them")
  for name in ["Home", "Book"] { add_page(tab, name) }
  open_row(tab, "Components", "Booking form")
  tab.click("Edit Booking form")
  pick(tab, "Components inside it", "Calendar")
  tab.click("Save")
  tab.click("Passed: K1")
  for name in ["Home", "Book"] {
    open_part(tab, name, "Own content Untested")
    tab.click("Passed: K1")
  }

  expect grid_row(tab, "K1") == "U UU"

  open_row(tab, "Components", "Calendar")
  tab.click("Log a fault: K1")
  tab.type("What's wrong", "It traps the focus")
  tab.click("Log it")
  tab.click("F1 It traps the focus")
  tab.click("Record a claimed fix")
  tab.click("Record the claim")
  expect grid_row(tab, "K1") == "F FF"

  go_to(tab, "Retest")
  expect tab.texts(css(".lead"))
    == ["Visit 1 page to retest 1 claimed fix, for faults on 2 pages in all."]
  tab.click("Retest F1")
  tab.click("It's fixed")
  tab.click(whole_check)
  tab.click("Record the retest")
  expect grid_row(tab, "K1") == "P PP"
  go_to(tab, "Report")
  expect tab.is_visible("None. Every check has been made on every part of every page.")
}

test "every screen of an empty book says what's missing, and none calls it a pass" {
  tab = open_tab("/")
  start_audit(tab, "Empty")
  sentences: List<Text> = [
    "Enter your checklist",
    "No checks yet.",
    "No pages yet.",
    "No components yet.",
    "add some pages",
    "No faults have been logged.",
    "No claimed fix is waiting",
    "Everything is untested",
  ]
  for at, screen in screens {
    tab.visit(screen)
    expect tab.has_text(css("main"), sentences[at])
  }
}

test "a worksheet with no checks points to the checklist" {
  set_time_limit(120s)
  tab = open_tab("/")
  start_audit(tab, "Empty")
  add_page(tab, "Home")
  for (section, name) in [("Pages", "Home"), ("Components", "Booking form")] {
    open_row(tab, section, name)
    expect tab.is_visible("Enter your checklist")
  }
}

test "a form outlives what another tab removes from under it, and the screen says that it's gone" {
  set_time_limit(120s)
  (tab, other) = (open_tab("/"), open_tab("/"))
  open_part(tab, "Timetables", "Date picker Passed")
  tab.click("Exception: 1.2.2")
  expect tab.count(css("dialog")) == 1
  start_audit(other, "Another")
  expect tab.is_visible("There's no such page") and tab.count(css("dialog")) == 1
}

test "no screen is too wide for a small phone" {
  set_time_limit(120s)
  tab = open_tab("/")
  tab.resize(320, 700)
  for screen in screens + [
    "/findings/2",
    part_address("Date picker", "Timetables"),
    component_address("Date picker"),
    check_address("2.1.1"),
  ] {
    tab.visit(screen)
    expect not tab.has_text(css("h1"), "no such") and not tab.overflows_horizontally(css("html"))
  }
}

test "random use breaks nothing" {
  set_time_limit(120s)
  open_tab(each("/", "/journeys", "/findings/1", "/retest", component_address("Date picker")))
    .run_random_steps(60)
}
