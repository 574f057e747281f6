import test_tabs { BrowserTab, css, open_tab }
import ../steps { choose_csv, go_to, grid_row, merge, problem }

with test_tabs

const release_file = "Finding,Status,Note\nF2,Fix claimed,\"Named, in release 4.3\"\nF6,Fix claimed,\nF1,Fix claimed,Done again"

fn heading(tab: BrowserTab) -> Text { tab.texts(css("dialog h2")).join(" ") }
fn changes(tab: BrowserTab) -> List<Text> { tab.texts(css(".csv-changes li")) }
fn left_out(tab: BrowserTab) -> List<Text> { tab.texts(css(".csv-left-out li")) }

// A letter for each finding in the table: O is Open, C is Fix claimed and F is Fixed.
fn statuses(tab: BrowserTab) -> Text {
  go_to(tab, "Findings")
  tab.texts(css("tbody .badge")).map(it => "{it.replace("Fix c", "C").first_bytes(1)}").join("")
}

fn planned(tab: BrowserTab) -> List<Text> {
  go_to(tab, "Retest")
  tab.texts(css(".visit li a")).map(it => "{it.cut(' ').0}").sorted()
}

fn history(tab: BrowserTab, number: Int) -> List<Text> {
  go_to(tab, "Findings")
  tab.click(css(".row-link[href='/findings/{number}']"))
  tab.texts(css(".history li"))
}

// The day on which a page test's clock starts.
const today = "Mar 1, 2027"

test "the book's own export changes nothing, whatever is in a fault's details" {
  tab = open_tab("/findings/2")
  is_edited = each(false, true)
  if is_edited {
    tab.click("Edit")
    tab.type(css("dialog textarea"), "It says \"button\", and\nF6,Fix claimed")
    tab.click("Save")
    tab.reload()
  }

  go_to(tab, "Report")
  tab.click("Findings as CSV")
  exported = tab.downloads()[0].text()
  expect exported.contains("\"\"button\"\", and\nF6") == is_edited
  choose_csv(tab, exported)
  expect heading(tab) == "Nothing would change" and tab.is_visible("No row is left out.")
  tab.click("Close")
  expect tab.count(css("dialog")) == 0 and tab.is_disabled("Undo")
}

test "the question lists what will change, and declining changes nothing" {
  tab = open_tab("/")
  before = tab.stored(:local, "book")
  choose_csv(tab, release_file)
  expect heading(tab) == "Change the status of 2 findings?"
  expect changes(tab) == [
    "F2 Icon buttons have no accessible name From Open to Fix claimed Note: Named, in release 4.3",
    "F6 The route map has no text alternative From Open to Fix claimed",
  ]
  expect tab.stored(:local, "book") == before
  if each(true, false) { tab.click("Cancel") } else { tab.press("escape") }
  expect statuses(tab) == "COCCOOOF"
  expect tab.stored(:local, "book") == before and tab.is_disabled("Undo")
}

test "accepting records the claims once, and one Undo takes them back" {
  tab = open_tab("/")
  choose_csv(tab, release_file)
  tab.click("Accept the changes")
  expect tab.is_visible("Changed the status of 2 findings.") and statuses(tab) == "CCCCOCOF"
  expect planned(tab) == ["F1", "F2", "F3", "F4", "F6"]
  expect history(tab, 2).last() == "{today} The client claimed a fix. Named, in release 4.3"
  expect history(tab, 1)
    == ["Dec 14, 2026 The client claimed a fix. Arrow keys added in release 4.2"]

  accepted = tab.stored(:local, "book")
  choose_csv(tab, release_file)
  expect heading(tab) == "Nothing would change"
  tab.click("Close")
  expect tab.stored(:local, "book") == accepted
  tab.click("Undo")
  expect statuses(tab) == "COCCOOOF" and tab.is_disabled("Undo")
}

test "a file that a spreadsheet has rearranged can drop a claim, make one and leave one" {
  tab = open_tab("/")
  choose_csv(
    tab,
    "\u{feff} status ,Owner,FINDING\r\nopen,Web team,f3\r\n,,\r\n FIX CLAIMED ,, F7 \r\n,Web team,F4\r\n",
  )
  expect changes(tab) == [
    "F3 Fares aren't tied to their headers From Fix claimed to Open Its waiting claim is dropped.",
    "F7 The page's title is “Untitled” From Open to Fix claimed",
  ]
  expect tab.is_visible("No row is left out.")
  tab.click("Accept the changes")
  expect statuses(tab) == "COOCOOCF" and planned(tab) == ["F1", "F4", "F7"]
  expect history(tab, 7) == ["{today} The client claimed a fix."]
  expect history(tab, 4) == ["Dec 16, 2026 The client claimed a fix."]
}

test "a row that can't be used is listed with the reason, and the rest go ahead" {
  tab = open_tab("/")
  choose_csv(tab, "Finding,Status\nF99,Fix claimed\nF5,In progress\nF7,Fix claimed")
  expect changes(tab) == ["F7 The page's title is “Untitled” From Open to Fix claimed"]
  expect tab.is_visible("2 rows are left out.")
  expect left_out(tab) == [
    "Row 2 F99, Fix claimed No finding has that number.",
    "Row 3 F5, In progress That status is none of Open, Fix claimed and Fixed.",
  ]
  tab.click("Accept the changes")
  expect statuses(tab) == "COCCOOCF"
}

test "a row with no number is left out, and says so" {
  tab = open_tab("/")
  choose_csv(tab, "Finding,Status\n,Fix claimed")
  expect heading(tab) == "Nothing would change"
  expect left_out(tab) == ["Row 2 Fix claimed It has no finding's number."]
}

test "the client's Fixed is only a claim, and nothing reopens a fixed fault" {
  tab = open_tab("/")
  codes: List<Text> = ["1.1.1", "2.1.1", "2.4.7"]  // Those that F6, F1 and F8 have.
  verdicts = codes.map(code => grid_row(tab, code))
  choose_csv(tab, "Finding,Status\nF6,Fixed\nF1,Fixed\nF8,Open")
  expect changes(tab) == [
    "F6 The route map has no text alternative From Open to Fix claimed The file says Fixed, but only a retest can close a fault.",
  ]
  expect left_out(tab) == [
    "Row 3 F1, Fixed Only a retest can close a fault, and this one is already waiting for one.",
    "Row 4 F8, Open A retest has shown that this is fixed, and only another can reopen it.",
  ]
  tab.click("Accept the changes")
  expect statuses(tab) == "COCCOCOF" and codes.map(code => grid_row(tab, code)) == verdicts
}

test "the rows for a merged fault count once if they agree, and not at all if they don't" {
  set_time_limit(120s)
  tab = open_tab("/")
  merge(tab, [2, 3], "Icon button")
  choose_csv(tab, "Finding,Status,Note\nF2,Open,\nF3,Fix claimed,")
  reason = "The rows for F2, under any of its numbers, give different statuses."
  expect heading(tab) == "Nothing would change"
  expect left_out(tab) == ["Row 2 F2, Open {reason}", "Row 3 F3, Fix claimed {reason}"]
  tab.click("Close")

  before = history(tab, 2)
  choose_csv(tab, "Finding,Status,Note\nF3,Fix claimed,First\nF2,Fix claimed,Second")
  expect changes(tab)
    == ["F2 Icon buttons have no accessible name From Open to Fix claimed Note: First"]
  expect tab.is_visible("No row is left out.")
  tab.click("Accept the changes")
  expect history(tab, 2) == before + ["{today} · F2 The client claimed a fix. First"]
}

test "a file that's refused says why, and changes nothing" {
  tab = open_tab("/")
  before = tab.stored(:local, "book")
  png: List<u8> = [0x89, 'P', 'N', 'G', 13, 10, 26, 10, 0, 0, 0, 13, 'I', 'H', 'D', 'R']
  (bytes, why) = each(
    (concat(["Finding,State\nF2,Fix claimed"]), "That file's first row has no Status heading."),
    (concat(["Number,Status\nF2,Fix claimed"]), "That file's first row has no Finding heading."),
    (
      concat(["Finding,Status,Status\nF2,Open,Fixed"]),
      "That file has more than one Status heading.",
    ),
    (
      concat(["Finding,Status\nF2,\"Fixed"]),
      "That file isn't CSV: on line 2, a quote isn't closed.",
    ),
    (List<u8>(), "That file is empty, so it isn't CSV."),
    (png, "That file isn't CSV, or isn't in UTF-8. Save the sheet as “CSV UTF-8”."),
  )
  choose_csv(tab, bytes)
  expect tab.is_visible("{why} Nothing was changed.") and tab.count(css("dialog")) == 0
  expect tab.stored(:local, "book") == before and tab.is_disabled("Undo")
}

test "accepting doesn't go ahead once another tab has changed what the file would do" {
  set_time_limit(120s)
  (tab, other) = (open_tab("/"), open_tab("/"))
  choose_csv(tab, release_file)
  listed_first = changes(tab)

  // F1 isn't in the question, but without its claim the file would give it a new one.
  (number, clicks) = each((6, ["Withdraw", "Withdraw it"][..]), (1, ["Drop the claim"][..]))
  other.visit("/findings/{number}")
  for label in clicks { other.click(label) }

  before = tab.stored(:local, "book")
  tab.click("Accept the changes")
  expect problem(tab).starts_with("Another tab has changed the book since you began this")
  expect tab.stored(:local, "book") == before and changes(tab) == listed_first
  tab.click("Cancel")
  expect statuses(tab) == if number == 6 { "COCCOOF" } else { "OOCCOOOF" }
}

test "another tab's change to a finding that's not in the file is kept" {
  (tab, other) = (open_tab("/"), open_tab("/findings/4"))
  choose_csv(tab, release_file)
  other.click("Drop the claim")
  tab.click("Accept the changes")
  expect statuses(other) == "CCCOOCOF"
}
