import test_tabs { css, open_tab }

with test_tabs

test "the figures count each fault once, and nothing untested as passed" {
  tab = open_tab("/")
  expect tab.texts(css(".stats dd")) == [
    "7", "3 claimed fixed, not yet retested",
    "2 of 11", "7 failed, 2 untested, 1 not applicable",
    "3 of 12", "8 failed, 1 untested",
    "1 of 4", "2 failed, 1 untested",
  ]
}

test "the grid has each page's verdict, beside the check's own" {
  tab = open_tab("/")
  expect tab.texts(css(".grid tbody tr:nth-child(6) > *")) == [
    "2.1.1 Keyboard", "Failed",
    "Failed", "Passed", "Failed", "Failed", "Passed", "Passed",
    "Passed", "Untested", "Failed", "Passed", "Failed", "Passed",
  ]
  expect tab.texts(css(".grid .page"))[..3] == ["Home", "Timetables", "Search results"]
}
