import test_tabs { css, open_tab }

with test_tabs

test "a finding shows its facts, its locations and its history" {
  tab = open_tab("/findings/2")
  expect tab.texts(css(".facts dd"))
    == ["Open", "Serious", "4.1.2 Name, role, value", "Icon button", "6 pages, 2 journeys"]
  expect tab.texts(css("[aria-label=Pages] a")).sorted() == [
    "Change booking", "Home", "Island guide", "Passenger details", "Search results", "Timetables",
  ]
  expect tab.texts(css(".history li")) == [
    "Dec 2, 2026 The client claimed a fix. Tooltips added",
    "Dec 7, 2026 Retested on Home: still failing. The tooltips aren't exposed as names",
  ]
}

test "a finding that isn't in the book says so" {
  expect open_tab("/findings/99").is_visible("There's no such finding")
}
