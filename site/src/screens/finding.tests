import test_tabs { css, open_tab }

import ../steps { grid_row, problem, retest, status, whole_check }

with test_tabs

test "a finding shows its facts, its locations and its history" {
  tab = open_tab("/findings/2")
  expect tab.texts(css(".facts dd"))
    == ["Open", "Serious", "4.1.2 Name, role, value", "Icon button", "6 pages, 2 journeys"]
  expect tab.texts(css("[aria-label=Pages] a")).sorted() == [
    "Change booking", "Home", "Island guide", "Passenger details", "Search results", "Timetables",
  ]
  expect tab.texts(css(".history li")) == [
    "Dec 2, 2026 The client claimed a fix. Tooltips added",
    "Dec 7, 2026 Retested on Home: still failing. The tooltips aren't exposed as names",
  ]
}

test "a finding that isn't in the book says so" {
  expect open_tab("/findings/99").is_visible("There's no such finding")
}

test "a claim leaves the verdicts alone, and a retest changes them on every page" {
  tab = open_tab("/findings/2")
  tab.click("Record a claimed fix")
  tab.type("What they changed (optional)", "Labels added")
  tab.click("Record the claim")
  expect status(tab) == "Fix claimed"
  expect grid_row(tab, "4.1.2") == "F FFFFPPPPFPFP"

  tab.back()
  tab.click("Record a retest")
  tab.type("Retested on", "Timetables")
  tab.click("It's fixed")
  expect tab.is_visible("It's a shared fault, so this closes it on all 6 pages.")
  tab.click(whole_check)
  tab.click("Record the retest")
  expect tab.texts(css(".history li > div"))[2..]
    == ["The client claimed a fix. Labels added", "Retested on Timetables: fixed."]
  expect grid_row(tab, "4.1.2") == "P PPPPPPPPPPPP"
  tab.reload()
  expect grid_row(tab, "4.1.2") == "P PPPPPPPPPPPP"
}

test "a retest needs an answer, and offers only the pages that have the fault" {
  tab = open_tab("/findings/1")
  tab.click("Record a retest")
  expect tab.texts(css("dialog option"))
    == ["Home", "Search results", "Passenger details", "Change booking", "Island guide"]
  tab.click("Record the retest")
  expect problem(tab) == "Say whether it's fixed."
  tab.click("It still fails")
  tab.click("Record the retest")
  expect status(tab) == "Open"
}

test "a retest that's abandoned records nothing, and isn't remembered" {
  tab = open_tab("/findings/1")
  tab.click("Record a retest")
  tab.click("It's fixed")
  tab.press("escape")
  expect status(tab) == "Fix claimed" and tab.is_disabled("Undo")
  tab.click("Record a retest")
  expect not tab.is_checked("It's fixed")
}

test "a change can be undone and redone, until another tab changes the book" {
  tab = open_tab("/findings/1")
  tab.click("Drop the claim")
  tab.click("Undo")
  expect tab.is_visible("Undone: drop a claim") and status(tab) == "Fix claimed"
  tab.click("Redo")
  expect status(tab) == "Open" and not tab.is_disabled("Undo")
  open_tab("/findings/3").click("Drop the claim")
  expect tab.is_disabled("Undo")
}

test "a claim is refused if another tab has meanwhile retested the fault as fixed" {
  (tab, other) = (open_tab("/findings/2"), open_tab("/findings/2"))
  tab.click("Record a claimed fix")
  retest(other, 2, "It's fixed")
  tab.click("Record the claim")
  expect problem(tab) == "A retest has already shown that this is fixed."
}

test "a finding can be reworded" {
  tab = open_tab("/findings/6")
  tab.click("Edit")
  tab.type("What's wrong", "The map is unlabeled")
  tab.type("Severity", "Minor")
  tab.click("Save")
  expect tab.texts(css("h1, .facts .severity")) == ["The map is unlabeled", "Minor"]
}

test "a withdrawn finding leaves its check untested, and takes its claim with it" {
  tab = open_tab("/findings/3")
  tab.click("Withdraw")
  tab.click("Withdraw it")
  expect tab.address() == "/findings" and tab.count(css("tbody tr")) == 7
  expect grid_row(tab, "1.3.1") == "U PUUPPPPPPPPP"
  expect tab.is_visible("2 claimed fixed, not yet retested")
}

test "a fault on many pages folds the last of them away, until they're asked for" {
  tab = open_tab("/findings/8")
  expect tab.texts(css("[aria-label=Pages] a"))[8..] == ["Change booking", "3 more"]
  tab.click("Show them all")
  expect tab.count(css("[aria-label=Pages] a")) == 12
}
