import test_tabs { BrowserTab, css, open_tab }

with test_tabs

test "the figures count each fault once, and nothing untested as passed" {
  tab = open_tab("/")
  expect tab.texts(css(".stats dd")) == [
    "7", "3 claimed fixed, not yet retested",
    "2 of 11", "7 failed, 2 untested, 1 not applicable",
    "3 of 12", "8 failed, 1 untested",
    "1 of 4", "2 failed, 1 untested",
  ]
}

test "the grid has each page's verdict, beside the check's own" {
  tab = open_tab("/")
  expect tab.texts(css(".grid tbody tr:nth-child(6) > *")) == [
    "2.1.1 Keyboard", "Failed",
    "Failed", "Passed", "Failed", "Failed", "Passed", "Passed",
    "Passed", "Untested", "Failed", "Passed", "Failed", "Passed",
  ]
  expect tab.texts(css(".grid .page"))[..3] == ["Home", "Timetables", "Search results"]
}

test "the open faults are listed worst first, each with how far it reaches" {
  tab = open_tab("/")
  expect tab.texts(css(".explorer button small")) == [
    "F1 · Critical · 5 pages, 2 journeys", "F4 · Critical · 1 page, 1 journey",
    "F2 · Serious · 6 pages, 2 journeys", "F6 · Serious · 1 page",
    "F3 · Moderate · 2 pages, 1 journey", "F5 · Moderate · 1 page, 1 journey",
    "F7 · Minor · 1 page, 1 journey",
  ]
}

// Reads the diagram's wires back as the names at their two ends.
fn wires(tab: BrowserTab, gap: Int) -> List<Text> {
  starts = tab.texts(css(".spread > :nth-child({2 * gap - 1}) .node"))
  ends = tab.texts(css(".spread > :nth-child({2 * gap + 1}) .node"))
  paths = ".spread > :nth-child({2 * gap}) path"
  List.filled_by(tab.count(css(paths)), at => {
    words = (tab.attribute(css("{paths}:nth-of-type({at + 1})"), "d") else "").words().list()
    "{name_at(starts, words[1])} → {name_at(ends, words[7])}"
  })
}

fn name_at(names: [Text], percent: Str) -> Text {
  share = (percent.to_float() else panic("that's no number")) / 100.0
  names[(share * F64(names.size)).floor().to_int() else panic("that's no position")]
}

test "the diagram wires a fault through its holders to pages and journeys" {
  tab = open_tab("/")
  expect wires(tab, 1) == [
    "Date picker → Sailing search",
    "Date picker → Directly on the page",
    "Date picker → Passenger form",
  ]
  expect wires(tab, 2) == [
    "Sailing search → Home",
    "Sailing search → Search results",
    "Sailing search → Change booking",
    "Passenger form → Change booking",
    "Sailing search → Island guide",
    "Directly on the page → Timetables exception",
    "Passenger form → Passenger details",
  ]
  expect wires(tab, 3) == [
    "Home → Book a crossing 3 of 5 steps",
    "Search results → Book a crossing 3 of 5 steps",
    "Passenger details → Book a crossing 3 of 5 steps",
    "Change booking → Change a booking 1 of 3 steps",
  ]

  tab.click(css(".explorer li:last-child button"))
  expect wires(tab, 1) == ["Own content → Confirmation"]
}

test "a page that has an exception isn't wired on to its journeys" {
  tab = open_tab("/journeys")
  tab.click("Edit Change a booking")
  tab.type("Page for the next step", "Timetables")
  tab.click("Save")
  tab.visit("/")
  expect wires(tab, 3)[3..] == ["Change booking → Change a booking 1 of 4 steps"]
}

test "each part of a bar is as long as its share" {
  tab = open_tab("/")
  shares = ["failed", "untested", "passed"].map(verdict => {
    tab.attribute(css(".stats > :nth-child(3) [data-verdict={verdict}]"), "style") else ""
  })

  expect shares == ["flex-grow: 8;", "flex-grow: 1;", "flex-grow: 3;"]
}
