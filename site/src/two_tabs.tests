// What happens when another tab changes the book while this one is in the middle of something.
import test_tabs { open_tab }
import ./steps { grid_row, pick, problem }

with test_tabs

const out_of_date = "Another tab has changed the book since you began this, so it wasn't saved. Copy anything that you want to keep, and begin again."

test "a form that was open doesn't take off a component that another tab has put on the page" {
  set_time_limit(120s)
  (tab, other) = (open_tab("/pages/35"), open_tab("/pages/35"))
  tab.click("Edit Contact us")
  other.click("Edit Contact us")
  pick(other, "Components on it", "Date picker")
  other.click("Save")
  tab.type("Address (optional)", "/help")
  tab.click("Save")
  expect grid_row(other, 6) == "F FPFFPPPUFPFF"
  expect problem(tab) == out_of_date and tab.value("Address (optional)") == "/help"
}
