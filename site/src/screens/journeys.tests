import test_tabs { BrowserTab, css, open_tab }
import ../steps { problem }

with test_tabs

fn add_step(tab: BrowserTab, page: Str) {
  tab.type("Page for the next step", page)
  tab.click("Add the step")
}

test "each journey shows its verdict, and each step its own with its faults" {
  tab = open_tab("/journeys")
  expect tab.texts(css("article h2")) == [
    "Book a crossing Failed",
    "Change a booking Failed",
    "Show my tickets Untested",
    "Ask about a cancellation Passed",
  ]
  expect tab.texts(css("[aria-label='Steps of Change a booking'] li")) == [
    "Sign in Enter a password Passed",
    "My bookings Find the trip Untested",
    "Change booking Move the date Failed F1 F2",
  ]
}

test "a journey needs a name and a step, and may visit a page twice" {
  tab = open_tab("/journeys")
  tab.click("Add a journey")
  tab.click("Save")
  expect problem(tab) == "Give the journey a name."
  tab.type("Name", "Complain")
  tab.click("Save")
  expect problem(tab) == "Add at least one step."
  for page in ["Contact us", "Home", "Contact us"] { add_step(tab, page) }
  tab.type("What's done at step 3", "Try again")
  tab.click("Remove step 2")
  tab.click("Save")
  expect tab.texts(css("[aria-label='Steps of Complain'] li"))
    == ["Contact us Passed", "Contact us Try again Passed"]
}

test "one failing step fails a journey, even if its page was chosen and not added" {
  tab = open_tab("/journeys")
  tab.click("Edit Ask about a cancellation")
  tab.type("Page for the next step", "Confirmation")
  tab.click("Save")
  expect tab.texts(css("article h2"))[3] == "Ask about a cancellation Failed"
}

test "steps can be put in another order with the keys" {
  tab = open_tab("/journeys")
  tab.click("Edit Show my tickets")
  tab.focus(css("dialog li:first-child > button"))
  for key in ["space", "down", "space"] { tab.press(key) }
  tab.click("Save")
  expect tab.texts(css("[aria-label='Steps of Show my tickets'] li > a"))
    == ["My bookings", "Sign in"]
}

test "a journey can be removed" {
  tab = open_tab("/journeys")
  tab.click("Remove Book a crossing")
  tab.click("Remove it")
  expect tab.texts(css("article h2"))[0] == "Change a booking Failed"
}
