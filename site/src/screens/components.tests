import test_tabs { css, open_tab }
import ../example { part_address }
import ../steps { grid_row, log_for, open_row }

with test_tabs

test "the table counts each component's pages, faults and untested checks" {
  tab = open_tab("/components")
  expect tab.texts(css("tbody tr:nth-child(3) td"))[..4]
    == ["Fare table Holds Icon button", "2", "1", "1"]
  expect tab.attribute(css("tbody tr:nth-child(3) .tally"), "aria-label")
    == "1 failed, 1 untested, 6 passed, 4 not applicable"
  expect tab.texts(css("tbody td:nth-child(2)"))
    == ["1", "6", "2", "6", "12", "2", "1", "4", "12", "12", "8"]
}

test "a fault that's been fixed isn't counted against its component" {
  expect open_tab("/components").texts(css("tbody td:nth-child(3)"))
    == ["1", "1", "1", "1", "1", "0", "1", "0", "0", "0", "0"]
}

test "a component lists its pages, how it gets to each, and its exceptions" {
  tab = open_tab("/")
  open_row(tab, "Components", "Date picker")
  expect tab.texts(css(".uses li")) == [
    "Home Sailing search",
    "Timetables Directly on the page Exception for 2.1.1",
    "Search results Sailing search",
    "Passenger details Passenger form",
    "Change booking Sailing search; Passenger form",
    "Island guide Sailing search",
  ]
  expect tab.texts(css(".fault-link")) == ["F1 Calendar days can't be reached by keyboard"]
  expect tab.is_checked("Passed: 2.4.7") and not tab.is_visible("Passed: 2.1.1")
}

test "one result carries to every page that has the component, and so does its absence" {
  tab = open_tab("/")
  expect grid_row(tab, "1.4.10") == "U PUUPPPPUPPUP"
  open_row(tab, "Components", "Fare table")
  tab.click("Passed: 1.4.10")
  expect grid_row(tab, "1.4.10") == "U PPPPPPPUPPUP"
  open_row(tab, "Components", "Main menu")
  tab.click("Untested: 2.4.7")
  expect grid_row(tab, "2.4.7") == "U UUUUUUUUUUUU"
}

test "recording the rest touches only what's untested, and is one step to undo" {
  tab = open_tab("/")
  open_row(tab, "Components", "Route map")
  tab.click("Record the 2 untested as")
  tab.click(css("[role=menuitem]", text: "Not applicable"))
  expect tab.texts(css(".sheet-head")) == ["1 failed, 5 passed, 6 not applicable"]
  tab.click("Undo")
  expect tab.texts(css(".sheet-head p")) == ["1 failed, 2 untested, 5 passed, 4 not applicable"]
  expect tab.is_checked("Untested: 1.4.10")
}

test "a fault that's logged from a row starts with its check and its component" {
  tab = open_tab("/")
  open_row(tab, "Components", "Card payment")
  tab.click("Log a fault: 2.4.7")
  tab.type("What's wrong", "The Pay button has no outline")
  tab.click("Log it")
  expect grid_row(tab, "2.4.7") == "F PPPPFPPPPPPP"
}

test "a row has its component's own faults worst first, and an exception offers them by number" {
  set_time_limit(120s)
  tab = open_tab("/")
  log_for(tab, ["1.3.1"], "No caption", "Fare table", severity: "Critical")
  log_for(tab, ["1.3.1"], "No headers", "Fare table", page: "Only Timetables")
  open_row(tab, "Components", "Fare table")
  expect tab.texts(css(".fault-link")) == ["F9 No caption", "F3 Fares aren't tied to their headers"]
  tab.visit(part_address("Fare table", "Timetables"))
  tab.click("Exception: 1.3.1")
  expect tab.texts(css("dialog label:has([type=checkbox])"))
    == ["F3 Fares aren't tied to their headers", "F9 No caption"]
}
