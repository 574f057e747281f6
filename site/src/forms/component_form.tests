import test_tabs { css, open_tab }
import ../steps { grid_row, open_row, pick, problem }

with test_tabs

test "a new component on every page makes every page untested" {
  tab = open_tab("/components")
  tab.click("Add a component")
  tab.type("Name", "Cookie banner")
  pick(tab, "Components inside it", "Icon button")
  tab.click("Put it on every page")
  tab.click("Save")
  expect grid_row(tab, "2.4.7") == "U UUUUUUUUUUUU"
  expect grid_row(tab, "4.1.2") == "F FFFFFFFFFFFF"
}

test "a component can't be made to hold what holds it" {
  tab = open_tab("/")
  open_row(tab, "Components", "Icon button")
  tab.click("Edit Icon button")
  pick(tab, "Components inside it", "Sailing search")
  tab.click("Save")
  expect problem(tab) == "A component can't hold itself, or anything that it's inside."
}

test "renaming a component keeps its pages, its faults and its exceptions" {
  tab = open_tab("/")
  open_row(tab, "Components", "Date picker")
  tab.click("Edit Date picker")
  tab.type("Name", "Calendar")
  tab.click("Save")
  expect tab.texts(css("h1")) == ["Calendar"]
  expect grid_row(tab, "2.1.1") == "F FPFFPPPUFPFP"
}

test "removing a holder takes its parts' faults off its pages" {
  tab = open_tab("/")
  open_row(tab, "Components", "Sailing search")
  tab.click("Remove Sailing search")
  tab.click("Remove it")
  expect grid_row(tab, "2.1.1") == "F PPPFPPPUFPPP"
}

test "a page whose name is typed but not entered still gets the component" {
  tab = open_tab("/components")
  tab.click("Add a component")
  tab.type("Name", "Cookie banner")
  tab.type("Directly on these pages", "Contact us")
  tab.click("Save")
  expect grid_row(tab, "2.4.7") == "U PPPPPPPPPPPU"
}

test "a component needs a name" {
  tab = open_tab("/components")
  tab.click("Add a component")
  tab.click("Save")
  expect problem(tab) == "Give the component a name." and tab.is_disabled("Undo")
}
