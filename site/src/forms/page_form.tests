import test_tabs { css, open_tab }
import ../steps { grid_row, open_row, pick, problem }

with test_tabs

test "a new page inherits its components' faults, and is untested otherwise" {
  set_time_limit(120s)
  tab = open_tab("/pages")
  tab.click("Add a page")
  tab.type("Name", "Freight")
  pick(tab, "Components on it", "Sailing search")
  pick(tab, "Components on it", "Weight calculator")
  expect tab.texts(css(".chip"))
    == ["Site header ×", "Site footer ×", "Sailing search ×", "Weight calculator (new) ×"]
  tab.click("Save")
  expect grid_row(tab, "2.1.1") == "F FPFFPPPUFPFPF"
  expect grid_row(tab, "2.4.7") == "U PPPPPPPPPPPPU"
  expect tab.texts(css(".stats dd"))[0] == "7"
}

test "a page that's refused adds none of its new components either" {
  set_time_limit(120s)
  tab = open_tab("/pages")
  tab.click("Add a page")
  tab.click("Save")
  expect problem(tab) == "Give the page a name."
  tab.type("Name", " home")
  pick(tab, "Components on it", "Carousel")
  tab.click("Save")
  expect problem(tab) == "That name is already in use."
  tab.click("Cancel")
  expect tab.is_disabled("Undo")
}

test "a name that's typed but not entered is still saved" {
  set_time_limit(120s)
  tab = open_tab("/")
  open_row(tab, "Pages", "Service updates")
  tab.click("Edit Service updates")
  tab.type("Components on it", "date picker")
  tab.click("Save")
  expect grid_row(tab, "2.1.1") == "F FPFFPPPUFFFP"
}

test "a page can be removed and brought back, unless a journey needs it" {
  set_time_limit(120s)
  tab = open_tab("/")
  open_row(tab, "Pages", "Sign in")
  tab.click("Remove Sign in")
  expect tab.is_visible("This page is a step in a journey. Take it out of the journey first.")
  open_row(tab, "Pages", "Timetables")
  tab.click("Remove Timetables")
  tab.click("Remove it")
  expect grid_row(tab, "2.1.1") == "F FFFPPPUFPFP"
  tab.click("Undo")
  expect grid_row(tab, "2.1.1") == "F FPFFPPPUFPFP"
}
