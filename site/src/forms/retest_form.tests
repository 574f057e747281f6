import test_tabs { BrowserTab, css, open_tab }
import ../steps {
  begin_planned_retest, begin_retest, claim_fix, finish_retest, go_to, grid_row, log_fault,
  make_exception, open_fault_count, problem, retest, status, whole_check, withdraw,
}

with test_tabs

test "fixing the last fault leaves its check untested" {
  tab = open_tab("/")
  log_fault(tab, "Fare table", "1.4.10", "Prices are cut off")
  retest(tab, 9, "It's fixed")
  expect status(tab) == "Fixed" and open_fault_count(tab) == "7"
  expect grid_row(tab, "1.4.10") == "U PUUPPPPUPPUP"
  go_to(tab, "Report")
  expect tab.texts(css("#untested :is(h3, dd)"))[..3]
    == ["Fare table", "1.4.10 Reflow", "Timetables, Search results"]
}

test "fixing the last fault passes its check if she says that the whole of it passes" {
  tab = open_tab("/")
  log_fault(tab, "Fare table", "1.4.10", "Prices are cut off")
  begin_retest(tab, 9, "It's fixed")
  expect tab.has_text(
    css("dialog"),
    "I've tested the whole of 1.4.10 Reflow on Fare table, and it passes",
  )
  finish_retest(tab, passes_check: true)
  expect grid_row(tab, "1.4.10") == "U PPPPPPPUPPUP"
  go_to(tab, "Report")
  expect tab.texts(css("#untested h3")) == ["Route map", "My bookings (own content)"]
}

// F1 is in a component, F7 in a page's own content, F5 is for one page alone, and F8 is closed.
test "the whole check is asked about, unticked, only when a retest would close its last fault" {
  (number, is_asked) = each((1, true), (7, true), (5, false), (8, false))
  tab = open_tab("/")
  begin_retest(tab, number, "It still fails")
  expect tab.count(whole_check) == 0
  tab.click("It's fixed")
  expect tab.is_visible(whole_check) == is_asked
  if is_asked { expect not tab.is_checked(whole_check) }
}

test "a tick gives no pass once she has changed her answer to a failure" {
  tab = open_tab("/")
  begin_retest(tab, 7, "It's fixed")
  tab.click(whole_check)
  tab.click("It still fails")
  finish_retest(tab)
  tab.click("Withdraw")
  tab.click("Withdraw it")
  expect grid_row(tab, "2.4.2") == "U PPPPPUPPPPPP"
}

// The example has an exception for the date picker on Timetables, which doesn't name this fault.
fn with_new_picker_fault() -> BrowserTab {
  tab = open_tab("/findings/1")
  tab.click("Drop the claim")
  log_fault(tab, "Date picker", "2.1.1", "Escape does nothing")
  claim_fix(tab, 9)
  tab
}

test "the plan doesn't send her to a page where the component is different" {
  tab = with_new_picker_fault()
  go_to(tab, "Retest")
  expect tab.texts(css(".visit :is(h3 a, button)"))
    == ["Search results", "Retest F3", "Retest F9", "Payment", "Retest F4"]
}

test "a page where the component is different can show a failure, but not a fix" {
  tab = with_new_picker_fault()
  begin_retest(tab, 9, "It's fixed")
  tab.type("Retested on", "Timetables")
  finish_retest(tab)
  expect problem(tab)
    == "The component has an exception on that page for a check that this fails, so a fix there says nothing about its other pages. Retest it on a page that has no exception."
  expect status(tab) == "Fix claimed" and not tab.has_text(css("dialog"), "this closes it")
  tab.click("It still fails")
  finish_retest(tab)
  expect status(tab) == "Open"

  begin_retest(tab, 9, "It's fixed")
  expect tab.has_text(css("dialog"), "this closes it") and tab.count(whole_check) == 0
  finish_retest(tab)
  expect status(tab) == "Fixed"
  expect tab.texts(css(".history strong"))[1..]
    == ["Retested on Timetables: still failing.", "Retested on Home: fixed."]
}

test "the form doesn't start on a page where the component is different" {
  tab = open_tab("/")
  make_exception(tab, "Timetables", "Fare table", "1.4.10", "The check doesn't apply here")
  log_fault(tab, "Fare table", "1.4.10", "Prices are cut off")
  retest(tab, 9, "It's fixed")
  expect tab.texts(css(".history strong")) == ["Retested on Search results: fixed."]
}

test "if every page that has the fault has an exception, any of them will do" {
  tab = open_tab("/")
  make_exception(tab, "Island guide", "Route map", "2.1.1", "It passes here")
  log_fault(tab, "Route map", "2.1.1", "The map can't be panned")
  claim_fix(tab, 9)
  go_to(tab, "Retest")
  expect tab.texts(css(".visit:has([href='/findings/9']) h3 a")) == ["Island guide"]
  begin_planned_retest(tab, 9, "It's fixed")
  finish_retest(tab)
  tab.visit("/findings/9")
  expect status(tab) == "Fixed"
}

test "a fault isn't reopened while its twin is open" {
  tab = open_tab("/")
  log_fault(tab, "Site footer", "2.4.7", "Footer links hide the focus outline", only_on: "Home")
  retest(tab, 8, "It still fails")
  expect problem(tab)
    == "This fault is already open under another number, so reopening it would count it twice. You can withdraw its twin first: F9, in Site footer (only on Home)."
  tab.click("Cancel")
  expect status(tab) == "Fixed" and open_fault_count(tab) == "8"

  withdraw(tab, 9)
  retest(tab, 8, "It still fails")
  expect status(tab) == "Open" and tab.texts(css(".facts dd")).last() == "12 pages, 4 journeys"
  expect open_fault_count(tab) == "8"
}
