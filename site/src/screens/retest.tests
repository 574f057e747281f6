import test_tabs { BrowserTab, css, open_tab }
import ../steps {
  begin_planned_retest, finish_retest, go_to, grid_row, open_row, pick, status, take_off,
}

with test_tabs

test "the plan finds the one page that has both the date picker and the fare table's fault" {
  tab = open_tab("/retest")
  expect tab.texts(css(".lead"))
    == ["Visit 2 pages to retest 3 claimed fixes, for faults on 7 pages in all."]

  // Timetables has both components too, but its date picker never had the fault.
  expect tab.texts(css(".visit h3 a")) == ["Search results", "Payment"]
  expect tab.texts(css(".visit:first-of-type li a"))
    == ["F1 Calendar days can't be reached by keyboard", "F3 Fares aren't tied to their headers"]
}

test "working through the plan empties it, and only the real fixes change verdicts" {
  tab = open_tab("/retest")
  for (number, answer) in [(1, "It's fixed"), (3, "It still fails"), (4, "It's fixed")] {
    begin_planned_retest(tab, number, answer)
    finish_retest(tab, passes_check: answer == "It's fixed")
  }

  expect tab.is_visible("No claimed fix is waiting for a retest.")
  expect grid_row(tab, "2.1.1") == "U PPPPPPPUPPPP"
  expect grid_row(tab, "1.3.1") == "F PFFPPPPPPPPP"
  tab.visit("/findings/3")
  expect tab.texts(css(".history strong")).last() == "Retested on Search results: still failing."
}

test "a retest that's being written outlasts a change to the plan from another tab" {
  (tab, other) = (open_tab("/retest"), open_tab("/findings/3"))
  tab.click("Retest F1")
  tab.type("Note (optional)", "The arrows work")
  other.click("Drop the claim")
  expect tab.texts(css(".visit h3 a")) == ["Home", "Payment"] and tab.count(css("dialog")) == 1
  tab.click("It's fixed")
  tab.click("Record the retest")
  tab.visit("/findings/1")
  expect tab.texts(css(".history li > div")).last()
    == "Retested on Search results: fixed. The arrows work"
}

test "a fault that's on no page is retested by itself, and passes no page that it returns to" {
  set_time_limit(120s)
  tab = open_tab("/")
  take_off(tab, "Card payment", "Payment")
  go_to(tab, "Report")
  expect tab.texts(css("#failures article:has([href='/findings/4']) :is(dt, dd)"))[4..]
    == ["0 pages", "It's on no page of the sample."]
  go_to(tab, "Retest")
  expect tab.texts(css(".lead"))
    == ["Visit 1 page to retest 2 claimed fixes, for faults on 6 pages in all."]
  expect tab.texts(css(".visit:last-of-type :is(h3, button)"))
    == ["On no page of the sample", "Retest F4"]

  begin_planned_retest(tab, 4, "It's fixed")
  expect tab.is_visible("No page in the sample has this fault, so test the component by itself.")
  finish_retest(tab)
  open_row(tab, "Pages", "Payment")
  tab.click("Edit Payment")
  pick(tab, "Components on it", "Card payment")
  tab.click("Save")
  expect tab.texts(css("h1")) == ["Payment Untested"]
  tab.visit("/findings/4")
  expect status(tab) == "Fixed" and tab.texts(css(".facts dd")).last() == "0 pages"
  expect tab.texts(css(".history li > div")).last() == "Retested by itself: fixed."
}
