import test_tabs { BrowserTab, css, open_tab }
import ../steps { go_to, grid_row, open_part, open_row, problem }

with test_tabs

fn begin_exception(page: Str, part: Str, code: Str) -> BrowserTab {
  tab = open_tab("/")
  open_part(tab, page, part)
  tab.click("Exception: {code}")
  tab
}

fn finish_exception(tab: BrowserTab) {
  tab.type("Why it's different", "It's a plain field here")
  tab.click("Save the exception")
}

test "an exception needs a reason, and changes one page alone" {
  set_time_limit(120s)
  tab = begin_exception("Home", "Date picker Failed", "2.1.1")
  tab.click("It passes here")
  tab.click("Save the exception")
  expect problem(tab) == "Say why this page is different."
  finish_exception(tab)
  expect tab.is_visible("Exception: It's a plain field here")
  expect grid_row(tab, "2.1.1") == "F PPFFPPPUFPFP"
}

test "an exception is untested unless she says otherwise" {
  set_time_limit(120s)
  tab = begin_exception("Sign in", "Text field Passed", "2.4.7")
  finish_exception(tab)
  expect grid_row(tab, "2.4.7") == "U PPPPPPUPPPPP"
}

test "a fault that's left unticked still fails the page" {
  set_time_limit(120s)
  tab = begin_exception("Home", "Date picker Failed", "2.1.1")
  tab.click("It passes here")
  tab.click("F1 Calendar days can't be reached by keyboard")
  finish_exception(tab)
  expect grid_row(tab, "2.1.1") == "F FPFFPPPUFPFP"
}

test "a fault that's found later gets past an exception" {
  set_time_limit(120s)
  tab = open_tab("/")
  open_row(tab, "Components", "Date picker")
  tab.click("Log a fault: 2.1.1")
  tab.type("What's wrong", "Escape doesn't close it")
  tab.click("Log it")
  expect grid_row(tab, "2.1.1") == "F FFFFPPPUFPFP"
  go_to(tab, "Report")
  expect tab.texts(css("#exceptions .verdict")) == ["Failed"]

  // Saving the exception again doesn't quietly stretch it to the new fault.
  open_part(tab, "Timetables", "Date picker Failed")
  tab.click("Exception: 2.1.1")
  tab.click("Save the exception")
  expect tab.texts(css(".sheet > li:nth-child(6) :is(.fault-link, .verdict)"))
    == ["F9 Escape doesn't close it", "Failed"]
}

test "removing an exception brings the shared fault back" {
  set_time_limit(120s)
  tab = begin_exception("Timetables", "Date picker Passed", "2.1.1")
  expect tab.is_checked("It passes here")
  tab.click("Remove the exception")
  expect tab.texts(css(".fault-link")) == ["F1 Calendar days can't be reached by keyboard"]
  expect grid_row(tab, "2.1.1") == "F FFFFPPPUFPFP"
}

test "the report has an untested exception as failed or as untested, and never as both" {
  set_time_limit(120s)
  fault = "F1 Calendar days can't be reached by keyboard"
  others: List<Text> = ["Fare table", "Route map", "My bookings (own content)"]
  tab = begin_exception("Home", "Date picker Failed", "2.1.1")
  tab.click(fault)
  finish_exception(tab)
  go_to(tab, "Report")
  expect tab.texts(css("#exceptions .verdict")) == ["Passed", "Failed"]
  expect tab.texts(css("#untested h3")) == others

  open_part(tab, "Home", "Date picker Failed")
  tab.click("Exception: 2.1.1")
  tab.click(css("dialog label", text: fault))
  tab.click("Save the exception")
  go_to(tab, "Report")
  expect tab.texts(css("#exceptions .verdict")) == ["Passed", "Untested"]
  expect tab.texts(css("#untested h3")) == others + ["Date picker (only on Home)"]
}
