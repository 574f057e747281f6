import json
import test_tabs { BrowserTab, css, open_blank_tab, open_tab }
import ./example { check_id, component_address, component_id }
import ./steps {
  begin_planned_retest, choose_book, finish_retest, go_to, grid_row, log_fault, problem,
  start_audit,
}

with test_tabs

test "a book that's saved to a file opens in another browser, after a question" {
  tab = open_tab("/")
  tab.click("Details")
  tab.type("Title", "Winter audit")
  tab.click("Save")
  tab.click("Save to a file")

  other = open_tab("/", browser: "laptop")
  start_audit(other, "Scratch")
  choose_book(other, tab.downloads()[0].text())
  other.click("Cancel")
  expect other.texts(css("h1")) == ["Scratch"]
  choose_book(other, tab.downloads()[0].text())
  other.click("Replace it")
  expect other.texts(css("h1")) == ["Winter audit"]
  expect grid_row(other, "2.1.1") == "F FPFFPPPUFPFP"
}

test "a file that isn't a book changes nothing" {
  tab = open_tab("/")
  choose_book(tab, `{"name": "package"}`)
  expect tab.is_visible("That file isn't a findings book, or it's damaged. Nothing was changed.")
  expect tab.is_disabled("Undo")
}

fn with_pass(saved: Str, component: Str, code: Str) -> Text {
  pass = json.fill(`[[{"component":?},?],"passed"]`, component_id(component), check_id(code))
  saved.replace(`"results":[`, "\"results\":[{pass},")
}

test "a file that's been edited to hide a pass under an open fault changes nothing" {
  tab = open_tab("/")
  tab.click("Save to a file")
  saved = tab.downloads()[0].text()

  // The date picker has F1 open for 2.1.1, and the route map is untested for 1.4.10.
  choose_book(tab, with_pass(saved, "Date picker", "2.1.1"))
  expect tab.is_visible("That file isn't a findings book, or it's damaged. Nothing was changed.")
  expect tab.count(css("dialog")) == 0 and tab.is_disabled("Undo")
  choose_book(tab, with_pass(saved, "Route map", "1.4.10"))
  tab.click("Replace it")
  go_to(tab, "Report")
  expect tab.texts(css("#untested dd"))[2] == "2.5.8 Target size"
}

test "a new audit needs a title, can keep the checklist, and can be undone" {
  tab = open_tab("/")
  tab.click("Start a new audit")
  tab.click("Start it")
  expect problem(tab) == "Give the audit a title."
  tab.type("Title", "Library")
  tab.click("Keep the checklist, without its results")
  tab.click("Start it")
  expect tab.texts(css(".first-steps .badge")) == ["12 so far", "None yet", "None yet", "None yet"]
  tab.click("Undo")
  expect grid_row(tab, "2.1.1") == "F FPFFPPPUFPFP"
}

test "when storage is full, she's warned, and her changes build on each other" {
  tab = open_tab("/findings/1")
  tab.set_storage_full(true)
  tab.click("Drop the claim")
  go_to(tab, "Retest")
  begin_planned_retest(tab, 4, "It still fails")
  finish_retest(tab)
  expect tab.is_visible("Save them to a file")
  expect tab.texts(css(".visit li a")) == ["F3 Fares aren't tied to their headers"]
}

test "a save that fails is seen from the foot of a worksheet, and the tab asks before it's left" {
  set_time_limit(120s)
  tab = open_tab(component_address("Date picker"))
  tab.resize(1280, 400)
  tab.set_storage_full(true)
  tab.click("N/A: 4.1.2")
  expect 0.0 <= tab.bounding_box("Save them to a file").y < 400.0
  tab.reload()
  expect tab.browser_messages() == ["Leave site?"]
}

test "a saved book that can't be read is offered as a download" {
  tab = open_blank_tab()
  tab.store(:local, "book", "\{\"cover\":")
  tab.visit("/")
  tab.click("download what was saved")
  expect tab.downloads()[0].text() == "\{\"cover\":"
}

// This is the example, as it was saved when a fault had just one check.
const earlier_book: Str = embed "golden/one_check_each.json"

test "a book that an earlier version saved keeps its verdicts, numbers and history" {
  expect read_book(earlier_book) == example_book()
  tab = open_blank_tab()
  if each(true, false) {
    tab.store(:local, "book", earlier_book)
    tab.visit("/")
  } else {
    tab.visit("/")
    start_audit(tab, "Scratch")
    choose_book(tab, earlier_book)
    tab.click("Replace it")
  }

  log_fault(tab, "Text field", "3.3.2", "No label")
  tab.reload()
  expect tab.is_visible("F9 No label") and tab.count(css(".unreadable")) == 0
  expect grid_row(tab, "2.1.1") == "F FPFFPPPUFPFP"

  // The footer's pass for this check came from a retest.
  expect grid_row(tab, "2.4.7") == "P PPPPPPPPPPPP"
}
