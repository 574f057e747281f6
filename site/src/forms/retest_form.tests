import test_tabs { BrowserTab, css, open_tab }
import ../steps { go_to, grid_row, log_fault, open_fault_count, whole_check }

with test_tabs

fn begin_retest(tab: BrowserTab, number: Int, answer: Str) {
  tab.visit("/findings/{number}")
  tab.click("Record a retest")
  tab.click(answer)
}

fn status(tab: BrowserTab) -> Text { tab.texts(css(".facts .badge")).join(" ") }

test "fixing the last fault leaves its check untested" {
  tab = open_tab("/")
  log_fault(tab, "Fare table", "1.4.10", "Prices are cut off")
  begin_retest(tab, 9, "It's fixed")
  tab.click("Record the retest")
  expect status(tab) == "Fixed" and open_fault_count(tab) == "7"
  expect grid_row(tab, 5) == "U PUUPPPPUPPUP"
  go_to(tab, "Report")
  expect tab.texts(css("#untested :is(h3, dd)"))[..3]
    == ["Fare table", "1.4.10 Reflow", "Timetables, Search results"]
}

test "fixing the last fault passes its check if she says that the whole of it passes" {
  tab = open_tab("/")
  log_fault(tab, "Fare table", "1.4.10", "Prices are cut off")
  begin_retest(tab, 9, "It's fixed")
  expect tab.has_text(
    css("dialog"),
    "I've tested the whole of 1.4.10 Reflow on Fare table, and it passes",
  )
  tab.click(whole_check)
  tab.click("Record the retest")
  expect grid_row(tab, 5) == "U PPPPPPPUPPUP"
  go_to(tab, "Report")
  expect tab.texts(css("#untested h3")) == ["Route map", "My bookings (own content)"]
}

// F1 is in a component, F7 in a page's own content, F5 is for one page alone, and F8 is closed.
test "the whole check is asked about, unticked, only when a retest would close its last fault" {
  (number, is_asked) = each((1, true), (7, true), (5, false), (8, false))
  tab = open_tab("/")
  begin_retest(tab, number, "It still fails")
  expect tab.count(whole_check) == 0
  tab.click("It's fixed")
  expect tab.is_visible(whole_check) == is_asked
  if is_asked { expect not tab.is_checked(whole_check) }
}

test "a tick gives no pass once she has changed her answer to a failure" {
  tab = open_tab("/")
  begin_retest(tab, 7, "It's fixed")
  tab.click(whole_check)
  tab.click("It still fails")
  tab.click("Record the retest")
  tab.click("Withdraw")
  tab.click("Withdraw it")
  expect grid_row(tab, 7) == "U PPPPPUPPPPPP"
}
