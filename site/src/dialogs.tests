// Every form and question about the book, from each place that opens it in the example. The tests
// that try them all go by this table, so a new one needs only a row here.
import json
import test_tabs { BrowserTab, css }
import ./example {
  check_address, component_address, own_content_address, page_address, part_address,
}
import ./forms/open_form { Form }
import ./rules/book { Book, Cover }
import ./steps { begin_merge, choose_book, choose_csv, pick_each }

pub type Kind =
  | adds    // It starts with nothing from the book.
  | edits   // It starts from a copy of something, so it can be saved untouched.
  | refers  // It's about something that's in the book, or about all of it.

const captions = check_address("1.2.2")
const keyboard = check_address("2.1.1")
const picker = component_address("Date picker")
const search = component_address("Sailing search")
const timetables = page_address("Timetables")
const own_content = own_content_address("Timetables")
const picker_there = part_address("Date picker", "Timetables")

const lines = css("textarea")
const on_pages = "Directly on these pages"
const to_merge = "Findings that are one fault"
const reason = "Why it's different"
const wrong = "What's wrong"
const details = "Details and advice (optional)"
const changed = "What they changed (optional)"
const note = "Note (optional)"

// `fields` are those to type in, and `accept` is the button that goes ahead. F1 and F3 have a claim
// waiting, F2 has been retested, and F6 has no history.
pub table Dialog | kind: Kind | reaches_f2: Bool | address: Text | opener: Str | fields: List<Text>
    | accept: Str {
  edit_cover       | :edits  | false | "/"           | "Details"                | ["Title"]                 | "Save"
  new_audit        | :refers | true  | "/"           | "Start a new audit"      | ["Title"]                 | "Start it"
  open_file        | :refers | true  | "/"           | "Open a file"            | []                        | "Replace it"
  add_checks       | :adds   | false | "/checklist"  | "Add checks"             | [lines]                   | "Add them"
  edit_captions    | :edits  | false | captions      | "Edit 1.2.2"             | ["What's checked"]        | "Save"
  edit_keyboard    | :edits  | false | keyboard      | "Edit 2.1.1"             | ["What's checked"]        | "Save"
  remove_check     | :refers | false | captions      | "Remove 1.2.2"           | []                        | "Remove it"
  add_page         | :adds   | false | "/pages"      | "Add a page"             | ["Name"]                  | "Save"
  edit_page        | :edits  | false | timetables    | "Edit Timetables"        | ["Name"]                  | "Save"
  remove_page      | :refers | false | timetables    | "Remove Timetables"      | []                        | "Remove it"
  add_component    | :adds   | false | "/components" | "Add a component"        | ["Name", on_pages]        | "Save"
  edit_component   | :edits  | false | picker        | "Edit Date picker"       | ["Name"]                  | "Save"
  remove_component | :refers | false | search        | "Remove Sailing search"  | []                        | "Remove it"
  add_journey      | :adds   | false | "/journeys"   | "Add a journey"          | ["Name"]                  | "Save"
  edit_journey     | :edits  | false | "/journeys"   | "Edit Show my tickets"   | ["What's done at step 2"] | "Save"
  remove_journey   | :refers | false | "/journeys"   | "Remove Show my tickets" | []                        | "Remove it"
  add_exception    | :refers | false | picker_there  | "Exception: 1.2.2"       | [reason]                  | "Save the exception"
  edit_exception   | :edits  | false | picker_there  | "Exception: 2.1.1"       | [reason]                  | "Save the exception"
  remove_exception | :refers | false | picker_there  | "Exception: 2.1.1"       | []                        | "Remove the exception"
  log_anywhere     | :adds   | false | "/findings"   | "Log a fault"            | [wrong, details]          | "Log it"
  log_on_component | :refers | false | picker        | "Log a fault: 1.2.2"     | [wrong]                   | "Log it"
  log_on_carried   | :refers | false | picker_there  | "Log a fault: 1.2.2"     | [wrong]                   | "Log it"
  log_on_content   | :refers | false | own_content   | "Log a fault: 1.2.2"     | [wrong]                   | "Log it"
  edit_f1          | :edits  | false | "/findings/1" | "Edit"                   | [details]                 | "Save"
  edit_f2          | :edits  | true  | "/findings/2" | "Edit"                   | [wrong]                   | "Save"
  edit_f6          | :edits  | false | "/findings/6" | "Edit"                   | [details]                 | "Save"
  claim_f2         | :refers | true  | "/findings/2" | "Record a claimed fix"   | [changed]                 | "Record the claim"
  claim_f6         | :refers | false | "/findings/6" | "Record a claimed fix"   | [changed]                 | "Record the claim"
  retest_f1        | :refers | false | "/retest"     | "Retest F1"              | [note]                    | "Record the retest"
  retest_f2        | :refers | true  | "/findings/2" | "Record a retest"        | [note]                    | "Record the retest"
  retest_f3        | :refers | false | "/retest"     | "Retest F3"              | [note]                    | "Record the retest"
  retest_f6        | :refers | false | "/findings/6" | "Record a retest"        | [note]                    | "Record the retest"
  withdraw         | :refers | true  | "/findings/2" | "Withdraw"               | []                        | "Withdraw it"
  merge            | :adds   | true  | "/findings"   | "Merge findings"         | [to_merge]                | "Merge them"
  read_csv         | :refers | true  | "/findings"   | "Read the client's CSV"  | []                        | "Accept the changes"
}

// Nothing calls this. It's here so that a new form doesn't compile until it has a row above.
table first_row(form: Form) -> Dialog {
  :new_audit         => :new_audit
  :cover             => :edit_cover
  :new_checks        => :add_checks
  :check(_, _)       => :edit_captions
  :new_page          => :add_page
  :page(_, _)        => :edit_page
  :new_component     => :add_component
  :component(_, _)   => :edit_component
  :new_journey       => :add_journey
  :journey(_, _)     => :edit_journey
  :exception(_, _)   => :add_exception
  :new_finding(_, _) => :log_anywhere
  :finding(_, _)     => :edit_f1
  :new_claim(_)      => :claim_f2
  :retest(_, _)      => :retest_f1
  :merge             => :merge
  :statuses(_)       => :read_csv
}

pub const every_field: List<(Dialog, Text)> =
  Dialog.all.flat_map(dialog => dialog.fields.map(field => (dialog, field)))

// Opens it from its address, and does all that's needed for `accept` to change the book.
pub fn Dialog.fill_in(self, tab: BrowserTab) {
  match self {
    :open_file => choose_book(tab, json.encode(Book(Cover { title: "Library" })))
    :read_csv => choose_csv(tab, "Finding,Status\nF2,Fix claimed")
    :merge => begin_merge(tab, [2, 3], "Icon button")
    else => {
      tab.click(@opener)
      if @fields.first() is some(field) { tab.type(field, "Library") }
    }
  }

  match self {
    :add_journey => tab.type("Page for the next step", "Home")
    :log_anywhere => {
      pick_each(tab, "Checks that it fails", ["1.2.2"])
      tab.type("Component", "Date picker")
    }
    :retest_f1 | :retest_f3 | :retest_f6 => tab.click("It's fixed")
    :retest_f2 => tab.click("It still fails")
    else => {}
  }
}
