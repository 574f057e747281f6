import test_tabs { BrowserTab, css, open_tab }
import ../steps { begin_planned_retest, finish_retest, grid_row }

with test_tabs

test "the plan finds the one page that has both the date picker and the fare table's fault" {
  tab = open_tab("/retest")
  expect tab.texts(css(".lead"))
    == ["Visit 2 pages to retest 3 claimed fixes, for faults on 7 pages in all."]

  // Timetables has both components too, but its date picker never had the fault.
  expect tab.texts(css(".visit h3 a")) == ["Search results", "Payment"]
  expect tab.texts(css(".visit:first-of-type li a"))
    == ["F1 Calendar days can't be reached by keyboard", "F3 Fares aren't tied to their headers"]
}

test "working through the plan empties it, and only the real fixes change verdicts" {
  tab = open_tab("/retest")
  for (number, answer) in [(1, "It's fixed"), (3, "It still fails"), (4, "It's fixed")] {
    begin_planned_retest(tab, number, answer)
    finish_retest(tab, passes_check: answer == "It's fixed")
  }

  expect tab.is_visible("No claimed fix is waiting for a retest.")
  expect grid_row(tab, "2.1.1") == "U PPPPPPPUPPPP"
  expect grid_row(tab, "1.3.1") == "F PFFPPPPPPPPP"
  tab.visit("/findings/3")
  expect tab.texts(css(".history strong")).last() == "Retested on Search results: still failing."
}

test "a retest that's being written outlasts a change to the plan from another tab" {
  (tab, other) = (open_tab("/retest"), open_tab("/findings/3"))
  tab.click("Retest F1")
  tab.type("Note (optional)", "The arrows work")
  other.click("Drop the claim")
  expect tab.texts(css(".visit h3 a")) == ["Home", "Payment"] and tab.count(css("dialog")) == 1
  tab.click("It's fixed")
  tab.click("Record the retest")
  tab.visit("/findings/1")
  expect tab.texts(css(".history li > div")).last()
    == "Retested on Search results: fixed. The arrows work"
}
