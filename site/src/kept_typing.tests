// Whatever another tab does, a form stays open with its text until she closes it.
import test_tabs { BrowserTab, css, open_tab }
import ./steps { merge, out_of_date, problem, start_audit }

with test_tabs

const details = "Details and advice (optional)"

// Saving is refused with the reason and changes nothing, and the text is there until she cancels.
fn expect_kept(tab: BrowserTab, field: Str, text: Str, accept: Str) {
  saved = tab.stored(:local, "book")
  expect tab.value(field) == text
  tab.click(accept)
  expect problem(tab) == out_of_date and tab.value(field) == text
  tab.click("Cancel")
  expect tab.count(css("dialog")) == 0 and tab.stored(:local, "book") == saved
}

test "an edit outlasts another tab's merge of its finding, which is followed once it's closed" {
  set_time_limit(120s)
  (tab, other) = (open_tab("/findings/3"), open_tab("/findings"))
  tab.click("Edit")
  tab.type(details, "Long advice")
  merge(other, [2, 3], "Icon button")
  expect_kept(tab, details, "Long advice", "Save")
  expect tab.address() == "/findings/2" and not tab.has_text(css("main"), "Long advice")
}

test "an edit outlasts another tab's withdrawal of its finding" {
  (tab, other) = (open_tab("/findings/3"), open_tab("/findings/3"))
  tab.click("Edit")
  tab.type(details, "Long advice")
  other.click("Withdraw")
  other.click("Withdraw it")
  expect_kept(tab, details, "Long advice", "Save")
  expect tab.is_visible("There's no such finding")
}

test "a retest's note outlasts another tab's merge of its finding" {
  set_time_limit(120s)
  (tab, other) = (open_tab("/retest"), open_tab("/findings"))
  tab.click("Retest F3")
  tab.type("Note (optional)", "It's a real table")
  merge(other, [2, 3], "Icon button")
  expect tab.has_text(css("dialog"), "Fares aren't tied to their headers")
  expect_kept(tab, "Note (optional)", "It's a real table", "Record the retest")
}

test "a fault that's being logged outlasts another tab's new audit, with what she had picked" {
  set_time_limit(120s)
  (tab, other) = (open_tab("/components/18"), open_tab("/"))
  tab.click("Log a fault: 1.2.2")
  tab.type("What's wrong", "No captions")
  start_audit(other, "Library")
  expect tab.has_text(css("dialog .picker"), "1.2.2 Captions")
  expect tab.texts(css("dialog option:checked"))[0] == "Date picker"
  expect_kept(tab, "What's wrong", "No captions", "Log it")
}
