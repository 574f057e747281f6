// Steps and questions that the page tests share.
import json
import test_tabs { BrowserTab, css }
import ./rules/book { Book, read_book }

// The retest form's question about the whole check.
pub const whole_check = css("dialog [type=checkbox]")

pub fn go_to(tab: BrowserTab, section: Str) { tab.click(css("nav a", text: section)) }

// The overview's row for a check, with a letter for each verdict: the check's own, and then each
// page's. F is failed, U untested, P passed and N not applicable.
pub fn grid_row(tab: BrowserTab, code: Str) -> Text {
  go_to(tab, "Overview")
  at = tab.texts(css(".grid .code")).find(code) else panic("the grid has no check {code}")
  letters = tab.texts(css(".grid tbody tr:nth-child({at + 1}) td")).map(it => "{it.first_bytes(1)}")
  "{letters[0]} {letters[1..].join("")}"
}

pub fn problem(tab: BrowserTab) -> Text { tab.texts(css("dialog .alert.danger")).join(" ") }

// The status on a finding's screen.
pub fn status(tab: BrowserTab) -> Text { tab.texts(css(".facts .badge")).join(" ") }

pub fn saved_book(tab: BrowserTab) -> Book? { read_book(try tab.stored(:local, "book")) }

// Saves a book as another tab would. A tab that's in the background may not hear of that at once.
pub fn save_elsewhere(tab: BrowserTab, book: Book, is_heard: Bool = true) {
  tab.store(:local, "book", json.encode(book), is_heard: is_heard)
}

// Opens a page or a component from its section's table.
pub fn open_row(tab: BrowserTab, section: Str, name: Str) {
  go_to(tab, section)
  tab.click(css(".row-link", text: name))
}

// Opens one part of a page, from its tree.
pub fn open_part(tab: BrowserTab, page: Str, part: Str) {
  open_row(tab, "Pages", page)
  tab.click(css(".part", text: part))
}

// Enters a name in a field for several, and then leaves the field, whose open list may cover Save.
pub fn pick(tab: BrowserTab, field: Str, name: Str) {
  tab.type(field, name)
  offered = css("[role=option]", text: name)
  if tab.count(offered) > 0 { tab.click(offered) } else { tab.press(",") }
  tab.press("tab")
}

pub fn start_audit(tab: BrowserTab, title: Str) {
  tab.click("Start a new audit")
  tab.type("Title", title)
  tab.click("Start it")
}

// Logs a fault from a component's worksheet, for every page that has it or for one alone.
pub fn log_fault(tab: BrowserTab, component: Str, code: Str, title: Str, only_on: Str? = none) {
  open_row(tab, "Components", component)
  tab.click("Log a fault: {code}")
  tab.type("What's wrong", title)
  if only_on is some(page) { tab.type("Page", "Only {page}") }
  tab.click("Log it")
}

// Picks the one option that has each of these in its name, in a field for several.
pub fn pick_each(tab: BrowserTab, field: Str, parts: [Text]) {
  for part in parts {
    tab.type(field, part)
    tab.click(css("[role=option]"))
  }

  tab.press("tab")
}

// Logs a fault from the list of findings. `page` is the option as it's shown.
pub fn log_for(
  tab: BrowserTab,
  codes: [Text],
  title: Str,
  component: Str?,
  page: Str? = none,
  severity: Str = "Serious",
) {
  go_to(tab, "Findings")
  tab.click("Log a fault")
  tab.type("What's wrong", title)
  pick_each(tab, "Checks that it fails", codes)
  if component is some(name) { tab.type("Component", name) }
  if page is some(name) { tab.type("Page", name) }
  tab.type("Severity", severity)
  tab.click("Log it")
}

pub fn open_fault_count(tab: BrowserTab) -> Text {
  go_to(tab, "Overview")
  tab.texts(css(".stats dd"))[0]
}

pub fn make_exception(tab: BrowserTab, page: Str, component: Str, code: Str, outcome: Str) {
  open_row(tab, "Pages", page)
  tab.click(css(".part", showing: component))
  tab.click("Exception: {code}")
  tab.click(outcome)
  tab.type("Why it's different", "It's built another way here")
  tab.click("Save the exception")
}

pub fn begin_merge(tab: BrowserTab, numbers: [Int], component: Str) {
  go_to(tab, "Findings")
  tab.click("Merge findings")
  for number in numbers {
    tab.type("Findings that are one fault", "F{number}")
    tab.press("enter")
  }

  tab.press("tab")
  tab.type("Component", component)
  tab.click("Merge")
}

pub fn merge(tab: BrowserTab, numbers: [Int], component: Str) {
  begin_merge(tab, numbers, component)
  tab.click("Merge them")
}

pub fn take_off(tab: BrowserTab, component: Str, page: Str) {
  open_row(tab, "Pages", page)
  tab.click("Edit {page}")
  tab.click("Remove: {component}")
  tab.click("Save")
}

pub fn claim_fix(tab: BrowserTab, number: Int) {
  tab.visit("/findings/{number}")
  tab.click("Record a claimed fix")
  tab.click("Record the claim")
}

pub fn withdraw(tab: BrowserTab, number: Int) {
  tab.visit("/findings/{number}")
  tab.click("Withdraw")
  tab.click("Withdraw it")
}

// Opens the retest form from the finding's screen, and gives an answer.
pub fn begin_retest(tab: BrowserTab, number: Int, answer: Str) {
  tab.visit("/findings/{number}")
  tab.click("Record a retest")
  tab.click(answer)
}

// The same from the Retest screen, which has to be showing.
pub fn begin_planned_retest(tab: BrowserTab, number: Int, answer: Str) {
  tab.click("Retest F{number}")
  tab.click(answer)
}

// `passes_check` ticks the question about the whole check.
pub fn finish_retest(tab: BrowserTab, passes_check: Bool = false, note: Str = "") {
  if passes_check { tab.click(whole_check) }
  if not note.is_empty() { tab.type("Note (optional)", note) }
  tab.click("Record the retest")
}

// Records a retest on the page that the form starts with.
pub fn retest(tab: BrowserTab, number: Int, answer: Str, note: Str = "") {
  begin_retest(tab, number, answer)
  finish_retest(tab, note: note)
}

fn choose_file(tab: BrowserTab, button: Str, name: Str, media_type: Str, bytes: [u8]) {
  tab.click(button)
  tab.add_file(name, media_type, bytes)
  tab.type(css("input[type=file]"), name)
}

// Chooses a book on the overview, which has to be showing.
pub fn choose_book(tab: BrowserTab, text: Str) {
  choose_file(tab, "Open a file", "book.json", "application/json", text)
}

pub fn choose_csv(tab: BrowserTab, bytes: [u8]) {
  go_to(tab, "Findings")
  choose_file(tab, "Read the client's CSV", "findings.csv", "text/csv", bytes)
}

pub const gone = "Something that this refers to has been removed, perhaps in another tab."
pub const out_of_date = "Another tab has changed the book since you began this, so it wasn't saved. Copy anything that you want to keep, and begin again."
