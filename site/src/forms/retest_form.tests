import test_tabs { BrowserTab, css, open_tab }
import ../steps { go_to, grid_row, log_fault, open_fault_count }

with test_tabs

fn begin_retest(tab: BrowserTab, number: Int, answer: Str) {
  tab.visit("/findings/{number}")
  tab.click("Record a retest")
  tab.click(answer)
}

fn status(tab: BrowserTab) -> Text { tab.texts(css(".facts .badge")).join(" ") }

test "fixing the last fault leaves its check untested" {
  tab = open_tab("/")
  log_fault(tab, "Fare table", "1.4.10", "Prices are cut off")
  begin_retest(tab, 9, "It's fixed")
  tab.click("Record the retest")
  expect status(tab) == "Fixed" and open_fault_count(tab) == "7"
  expect grid_row(tab, 5) == "U PUUPPPPUPPUP"
  go_to(tab, "Report")
  expect tab.texts(css("#untested :is(h3, dd)"))[..3]
    == ["Fare table", "1.4.10 Reflow", "Timetables, Search results"]
}
