// Whatever another tab does, a form stays open with its text until she closes it.
import test_tabs { BrowserTab, css, open_tab }
import ./dialogs { every_field }
import ./example { check_id, component_address, component_id, example_book }
import ./rules/audit { Check, Page }
import ./rules/book { Book, Cover }
import ./rules/finding { Fault, FindingId }
import ./steps { gone, merge, out_of_date, problem, save_elsewhere, start_audit }

with test_tabs

const details = "Details and advice (optional)"

// Saving is refused with the reason and changes nothing, and the text is there until she cancels.
fn expect_kept(tab: BrowserTab, field: Str, text: Str, accept: Str) {
  saved = tab.stored(:local, "book")
  expect tab.value(field) == text
  tab.click(accept)
  expect problem(tab) == out_of_date and tab.value(field) == text
  tab.click("Cancel")
  expect tab.count(css("dialog")) == 0 and tab.stored(:local, "book") == saved
}

test "an edit outlasts another tab's merge of its finding, which is followed once it's closed" {
  set_time_limit(120s)
  (tab, other) = (open_tab("/findings/3"), open_tab("/findings"))
  tab.click("Edit")
  tab.type(details, "Long advice")
  merge(other, [2, 3], "Icon button")
  expect_kept(tab, details, "Long advice", "Save")
  expect tab.address() == "/findings/2" and not tab.has_text(css("main"), "Long advice")
}

test "an edit outlasts another tab's withdrawal of its finding" {
  (tab, other) = (open_tab("/findings/3"), open_tab("/findings/3"))
  tab.click("Edit")
  tab.type(details, "Long advice")
  other.click("Withdraw")
  other.click("Withdraw it")
  expect_kept(tab, details, "Long advice", "Save")
  expect tab.is_visible("There's no such finding")
}

test "a retest's note outlasts another tab's merge of its finding" {
  set_time_limit(120s)
  (tab, other) = (open_tab("/retest"), open_tab("/findings"))
  tab.click("Retest F3")
  tab.type("Note (optional)", "It's a real table")
  merge(other, [2, 3], "Icon button")
  expect tab.has_text(css("dialog"), "Fares aren't tied to their headers")
  expect_kept(tab, "Note (optional)", "It's a real table", "Record the retest")
}

test "a fault that's being logged outlasts another tab's new audit, with what she had picked" {
  set_time_limit(120s)
  (tab, other) = (open_tab(component_address("Date picker")), open_tab("/"))
  tab.click("Log a fault: 1.2.2")
  tab.type("What's wrong", "No captions")
  start_audit(other, "Library")
  expect tab.has_text(css("dialog .picker"), "1.2.2 Captions")
  expect tab.texts(css("dialog option:checked"))[0] == "Date picker"
  expect_kept(tab, "What's wrong", "No captions", "Log it")
}

// What another tab saves, in turn: a book of its own in which the numbers mean other things, and
// then the example, with more taken away each time until only its cover is left.
fn other_books() -> List<Book> {
  var other = Book(Cover { title: "Library" })
  for number in 1..=6 {
    page = other.audit.save_page(none, Page { name: "Page {number}" })
    check = other.audit.save_check(none, Check { code: "{number}", title: "It works" })
    _ = other.audit.log_finding([check], :page(page), Fault { title: "It's broken" })
  }

  var book = example_book(), books: List<Book> = [other]
  _ = book.merge(Set.of([2, 3, 6].map(it => FindingId(it))), :shared(component_id("Site footer")))
  books.push(book)
  book.audit.remove_check(check_id("1.2.2"))
  for id, page in copy book.audit.pages {
    _ = book.audit.save_page(id, Page { ..copy page, parts: [] })
  }

  books.push(book)
  for id in book.audit.findings.keys() { book.withdraw_finding(id) }
  for id in book.audit.components.keys() { book.audit.remove_component(id) }
  books + [book, Book(book.cover)]
}

test "every form keeps its text whatever another tab takes away, and isn't saved without it" {
  set_time_limit(120s)
  (dialog, field) = each(every_field)
  tab = open_tab(dialog.address)
  tab.click(dialog.opener)
  tab.type(field, "Something")
  heading = tab.texts(css("dialog h2"))
  for book in other_books() {
    save_elsewhere(tab, book)
    expect tab.texts(css("dialog h2")) == heading and tab.value(field) == "Something"
    expect tab.is_focused(field)
  }

  // The last book still has the cover, so these are about nothing that has gone.
  if dialog.kind == :adds or dialog == :edit_cover { return }
  saved = tab.stored(:local, "book")
  tab.click(dialog.accept)
  expect [out_of_date, gone].has(problem(tab))
  expect tab.stored(:local, "book") == saved and tab.value(field) == "Something"
}
