import test_tabs { css, open_tab }

import ../steps { grid_row, pick_each, problem }

with test_tabs

test "each finding is one row, with its pages counted" {
  tab = open_tab("/findings")
  expect tab.count(css("tbody tr")) == 8
  expect tab.texts(css("tbody tr:first-child td")) == [
    "F1",
    "Calendar days can't be reached by keyboard Date picker",
    "2.1.1 Keyboard",
    "Critical",
    "5",
    "Fix claimed",
  ]
  expect tab.texts(css("tbody .badge"))
    == ["Fix claimed", "Open", "Fix claimed", "Fix claimed", "Open", "Open", "Open", "Fixed"]
}

test "a search finds a fault by its component" {
  tab = open_tab("/findings")
  tab.type(css("input[type=search]"), "main menu")
  expect tab.texts(css("tbody .under")) == ["Main menu (only on Home)"]
}

test "a fault that's logged on a nested component fails every page that has it" {
  tab = open_tab("/findings")
  tab.click("Log a fault")
  tab.type("What's wrong", "The placeholder is the only label")
  pick_each(tab, "Checks that it fails", ["3.3.2"])
  tab.type("Component", "Text field")
  tab.click("Log it")
  expect tab.is_visible("Logged F9, which reaches 8 pages, 4 journeys.")
  expect tab.count(css("tbody tr")) == 9
  expect grid_row(tab, "3.3.2") == "F FNFFFNFNFNFF"
}

test "a fault can be kept to one of a component's pages" {
  tab = open_tab("/findings")
  tab.click("Log a fault")
  tab.type("What's wrong", "The label is covered")
  pick_each(tab, "Checks that it fails", ["3.3.2"])
  tab.type("Component", "Text field")
  tab.type("Page", "Only Sign in")
  tab.click("Log it")
  expect grid_row(tab, "3.3.2") == "F PNPPPNFNPNPP"
}

test "the form asks for what's missing, and won't take a fault twice" {
  tab = open_tab("/findings")
  tab.click("Log a fault")
  tab.click("Log it")
  expect problem(tab) == "Say what's wrong."
  tab.type("What's wrong", "The route map has no text alternative")
  tab.click("Log it")
  expect problem(tab) == "Choose at least one check that it fails."
  pick_each(tab, "Checks that it fails", ["1.1.1"])
  expect tab.texts(css(".already li")) == ["F6 The route map has no text alternative, in Route map"]
  tab.click("Log it")
  expect problem(tab) == "Choose the component or the page that has the fault."

  // Home has no route map, so choosing that component lets go of the page.
  tab.type("Page", "Home")
  tab.type("Component", "Route map")
  tab.click("Log it")
  expect problem(tab)
    == "That fault is already in the book. If it has come back, record a retest of it."
}
