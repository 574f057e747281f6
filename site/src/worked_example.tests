// README.md's worked example, a step at a time. Change the two together.
import test_tabs { css, open_tab }
import ./steps {
  begin_planned_retest, finish_retest, go_to, grid_row, log_fault, open_part, open_row, start_audit,
  status,
}

with test_tabs

test "the worked example runs as it's shown" {
  set_time_limit(120s)
  tab = open_tab("/")
  start_audit(tab, "Clinic")

  go_to(tab, "Checklist")
  tab.click("Add checks")
  tab.type(css("textarea"), "2.1.1 Keyboard")
  tab.click("Add them")

  go_to(tab, "Pages")
  for name in ["Home", "Appointments"] {
    tab.click("Add a page")
    tab.type("Name", name)
    tab.type("Components on it", "Calendar")
    tab.click("Save")
  }

  log_fault(tab, "Calendar", "2.1.1", "It traps the focus")
  expect tab.is_visible("Logged F1, which reaches 2 pages.")

  open_row(tab, "Findings", "It traps the focus")
  expect tab.texts(css("[aria-label=Pages] a")) == ["Home", "Appointments"]
  tab.click("Record a claimed fix")
  tab.click("Record the claim")
  expect status(tab) == "Fix claimed" and grid_row(tab, "2.1.1") == "F FF"

  go_to(tab, "Retest")
  expect tab.texts(css(".lead"))
    == ["Visit 1 page to retest 1 claimed fix, for faults on 2 pages in all."]
  begin_planned_retest(tab, 1, "It's fixed")
  finish_retest(tab, passes_check: true)
  expect tab.is_visible("F1 is fixed.") and grid_row(tab, "2.1.1") == "U UU"

  for name in ["Home", "Appointments"] {
    open_part(tab, name, "Own content Untested")
    tab.click("Passed: 2.1.1")
  }

  expect grid_row(tab, "2.1.1") == "P PP"
}
