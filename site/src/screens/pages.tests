import test_tabs { css, open_tab }
import ../steps { grid_row, open_part, open_row }

with test_tabs

test "the table has each page's verdict, and counts a fault once though it arrives twice" {
  set_time_limit(120s)
  tab = open_tab("/pages")
  expect tab.texts(css("tbody tr:nth-child(9) td"))[..4]
    == ["Change booking /account/bookings/change", "Failed", "8", "2"]
  expect tab.attribute(css("tbody tr:nth-child(8) .tally"), "aria-label")
    == "3 untested, 6 passed, 3 not applicable"
  expect tab.texts(css("tbody .verdict"))[5..9] == ["Failed", "Passed", "Untested", "Failed"]
}

test "a page's tree shows which of its parts fail" {
  set_time_limit(120s)
  tab = open_tab("/")
  open_row(tab, "Pages", "Timetables")
  expect tab.texts(css(".part")) == [
    "Whole page Failed",
    "Own content Passed",
    "Site header Passed",
    "Main menu Passed",
    "Date picker Passed",
    "Icon button Failed",
    "Fare table Failed",
    "Icon button (again) Failed",
    "Site footer Passed",
  ]
}

test "each verdict on a page says what's behind it" {
  set_time_limit(120s)
  tab = open_tab("/")
  open_row(tab, "Pages", "Island guide")
  expect tab.texts(css(".sheet > li:has(a)")) == [
    "1.1.1 Non-text content F6 The route map has no text alternative Failed",
    "1.4.10 Reflow Untested: Route map Untested",
    "2.1.1 Keyboard F1 Calendar days can't be reached by keyboard Failed",
    "2.5.8 Target size Untested: Route map Untested",
    "4.1.2 Name, role, value F2 Icon buttons have no accessible name Failed",
  ]
  tab.click(css(".sheet > li:nth-child(5) a"))
  expect tab.is_visible("Route map on this page")
}

test "a page passes once the last of its own content is tested" {
  set_time_limit(120s)
  tab = open_tab("/")
  open_part(tab, "My bookings", "Own content Untested")
  tab.click("Passed: 1.4.10")
  tab.click("N/A: 2.5.8")
  expect tab.texts(css("h1")) == ["My bookings Untested"]
  tab.click("Passed: 2.1.1")
  expect tab.texts(css("h1")) == ["My bookings Passed"]
}

test "a fault that's seen in a component on one page is logged for all its pages" {
  set_time_limit(120s)
  tab = open_tab("/")
  open_part(tab, "Contact us", "Site footer Passed")
  tab.click("Log a fault: 2.4.7")
  tab.type("What's wrong", "The logo link has no outline")
  tab.click("Log it")
  expect grid_row(tab, "2.4.7") == "F FFFFFFFFFFFF"
}
