// What an open form shows of the changes that another tab makes meanwhile.
import test_tabs { css, open_tab }
import ../example { page_address, part_address }
import ../steps {
  go_to, gone, grid_row, out_of_date, pick_each, problem, retest, start_audit, withdraw,
}

with test_tabs

test "a journey's step says that its page is removed, and the rest is saved once that step goes" {
  set_time_limit(120s)
  (tab, other) = (open_tab("/journeys"), open_tab(page_address("Timetables")))
  tab.click("Edit Show my tickets")
  tab.type("Page for the next step", "Timetables")
  tab.click("Add the step")
  tab.type("What's done at step 3", "Check the time")
  other.click("Remove Timetables")
  other.click("Remove it")
  expect tab.texts(css(".step-row > span")) == ["1. Sign in", "2. My bookings", "3. A removed page"]
  tab.click("Save")
  expect problem(tab) == gone and tab.value("What's done at step 3") == "Check the time"

  tab.click("Remove step 3")
  tab.click("Save")
  expect tab.count(css("dialog")) == 0
  expect tab.texts(css("[aria-label='Steps of Show my tickets'] li > a"))
    == ["Sign in", "My bookings"]
}

test "an exception stops offering a fault that's withdrawn, and is still saved" {
  set_time_limit(120s)
  (tab, other) = (open_tab(part_address("Date picker", "Home")), open_tab("/"))
  offered = css("dialog label:has([type=checkbox])")
  tab.click("Exception: 2.1.1")
  tab.click("It passes here")
  tab.type("Why it's different", "It's a plain field here")
  expect tab.texts(offered) == ["F1 Calendar days can't be reached by keyboard"]
  withdraw(other, 1)
  expect tab.texts(offered) == []
  tab.click("Save the exception")
  expect tab.count(css("dialog")) == 0 and grid_row(tab, "2.1.1") == "U PPUUPPPUUPUP"
}

test "a fault that's being logged can be given a check that's added meanwhile" {
  set_time_limit(120s)
  (tab, other) = (open_tab("/findings"), open_tab("/checklist"))
  tab.click("Log a fault")
  tab.type("What's wrong", "Text is cut off")
  other.click("Add checks")
  other.type(css("textarea"), "1.4.4 Resize text")
  other.click("Add them")
  pick_each(tab, "Checks that it fails", ["1.4.4 Resize text"])
  tab.type("Component", "Fare table")
  tab.click("Log it")
  expect tab.is_visible("Logged F9, which reaches 2 pages, 1 journey.")
}

test "a merge stops offering a finding that's withdrawn, even one that she has picked" {
  set_time_limit(120s)
  (tab, other) = (open_tab("/findings"), open_tab("/"))
  tab.click("Merge findings")
  pick_each(tab, "Findings that are one fault", ["F2", "F3"])
  withdraw(other, 3)
  expect tab.texts(css(".chip")).map(it => "{it.first_bytes(2)}") == ["F2"]
  tab.click("Merge")
  expect problem(tab) == out_of_date
}

test "a retest describes its fault as it is now, or as it was at first once that has gone" {
  set_time_limit(120s)
  (tab, other) = (open_tab("/findings/2"), open_tab("/"))
  closes = "It's a shared fault, so this closes it on all 6 pages."
  tab.click("Record a retest")
  tab.click("It's fixed")
  expect tab.is_visible(closes)
  retest(other, 2, "It's fixed")
  expect not tab.is_visible(closes)
  withdraw(other, 2)
  expect tab.is_visible(closes)
}

test "a component's field for pages comes with the first page, and stays when that goes" {
  set_time_limit(120s)
  (tab, other, field) = (open_tab("/"), open_tab("/pages"), "Directly on these pages")
  start_audit(tab, "Library")
  go_to(tab, "Components")
  tab.click("Add a component")
  expect not tab.is_visible(field)
  other.click("Add a page")
  other.type("Name", "Home")
  other.click("Save")
  tab.type(field, "Hom")
  other.click("Undo")
  expect other.has_text(css("main"), "No pages yet.") and tab.value(field) == "Hom"
}
