import test_tabs { css, open_tab }

with test_tabs

test "each finding is one row, with its pages counted" {
  tab = open_tab("/findings")
  expect tab.count(css("tbody tr")) == 8
  expect tab.texts(css("tbody tr:first-child td")) == [
    "F1",
    "Calendar days can't be reached by keyboard Date picker",
    "2.1.1 Keyboard",
    "Critical",
    "5",
    "Fix claimed",
  ]
  expect tab.texts(css("tbody .badge"))
    == ["Fix claimed", "Open", "Fix claimed", "Fix claimed", "Open", "Open", "Open", "Fixed"]
}

test "a search finds a fault by its component" {
  tab = open_tab("/findings")
  tab.type(css("input[type=search]"), "main menu")
  expect tab.texts(css("tbody .under")) == ["Main menu (only on Home)"]
}
