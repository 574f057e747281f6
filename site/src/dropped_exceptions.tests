// A change to the sample drops no exception without a question.
import test_tabs { BrowserTab, css, open_tab }
import ./steps { go_to, make_exception, open_row }

with test_tabs

// The exceptions that the open question lists.
fn listed(tab: BrowserTab) -> List<Text> {
  question = tab.texts(css("dialog:not(.form-dialog) p")).join("")
  question.split_text("• ").list()[1..].map(line => "{line.trim()}")
}

fn decline(tab: BrowserTab) {
  tab.click(css("dialog:not(.form-dialog) button", text: "Cancel"))
}

fn last_journey(tab: BrowserTab) -> Text {
  go_to(tab, "Report")
  tab.texts(css("#journeys h3"))[3]
}

test "taking a component off a page asks before its exception is dropped" {
  set_time_limit(120s)
  tab = open_tab("/")
  make_exception(tab, "Contact us", "Text field", "1.4.3", "It needs a test of its own here")
  expect last_journey(tab) == "Ask about a cancellation Untested"
  before = tab.stored(:local, "book")
  open_row(tab, "Pages", "Contact us")
  tab.click("Edit Contact us")
  tab.click("Remove: Text field")
  tab.click("Save")
  expect listed(tab) == ["Text field on Contact us, for 1.4.3 Contrast"]
  decline(tab)
  expect tab.texts(css(".chip")) == ["Site header ×", "Site footer ×"]
  expect tab.stored(:local, "book") == before

  tab.click("Save")
  tab.click("Save anyway")
  expect tab.count(css("dialog")) == 0 and last_journey(tab) == "Ask about a cancellation Passed"
  expect tab.count(css("#exceptions li")) == 1
  tab.click("Undo")
  expect tab.stored(:local, "book") == before

  open_row(tab, "Pages", "Contact us")
  tab.click("Edit Contact us")
  tab.type("Address (optional)", "/help")
  tab.click("Save")
  expect tab.count(css("dialog")) == 0 and tab.stored(:local, "book") != before
}

test "emptying or removing a holder asks about the exceptions inside it" {
  set_time_limit(120s)
  tab = open_tab("/")
  make_exception(tab, "Home", "Main menu", "2.1.1", "It passes here")
  open_row(tab, "Components", "Site header")
  tab.click("Edit Site header")
  tab.click("Remove: Main menu")
  tab.click("Save")
  expect listed(tab) == ["Main menu on Home, for 2.1.1 Keyboard"]
  decline(tab)
  tab.click("Cancel")
  tab.click("Remove Site header")
  expect listed(tab) == ["Main menu on Home, for 2.1.1 Keyboard"]
}
