// What happens when another tab changes the book while this one is in the middle of something.
import test_tabs { css, open_tab }
import ./dialogs { Dialog }
import ./example {
  check_id, component_id, example_book, journey_id, page_address, page_id, part_address,
}
import ./rules/audit { Check, Exception, Journey, Page, Spot }
import ./rules/book { Book }
import ./rules/finding { Fault, FindingId }
import ./rules/nesting { Component }
import ./steps { grid_row, out_of_date, pick, problem, save_elsewhere, saved_book, status }

with test_tabs

test "a form that was open doesn't take off a component that another tab has put on the page" {
  set_time_limit(120s)
  (tab, other) = (open_tab(page_address("Contact us")), open_tab(page_address("Contact us")))
  tab.click("Edit Contact us")
  other.click("Edit Contact us")
  pick(other, "Components on it", "Date picker")
  other.click("Save")
  tab.type("Address (optional)", "/help")
  tab.click("Save")
  expect grid_row(other, "2.1.1") == "F FPFFPPPUFPFF"
  expect problem(tab) == out_of_date and tab.value("Address (optional)") == "/help"
}

const editors = Dialog.all.filter(dialog => dialog.kind == :edits)

// The other tab edits what one of those forms shows.
type Edit = cover | check | held | placed | renamed | page | journey | exception | finding

// A form that's saved clears `is_example`, so these tests begin without it.
fn first_book() -> Book {
  var book = example_book()
  book.cover.is_example = false
  book
}

fn edited(change: Edit) -> Book {
  (picker, button) = (component_id("Date picker"), component_id("Icon button"))
  (timetables, contact) = (page_id("Timetables"), page_id("Contact us"))
  (keyboard, tickets) = (check_id("2.1.1"), journey_id("Show my tickets"))
  var book = first_book()
  was = copy book.audit
  match change {
    :cover => book.cover.client = "Skerray Lines"
    :check => _ = book.audit.save_check(keyboard, Check { ..was.checks[keyboard], title: "Keys" })
    :held =>
      _ = book.audit.save_component(picker, Component { ..was.components[picker], parts: [] })
    :placed => _ = book.audit.save_page(contact, Page { ..was.pages[contact], parts: [picker] })
    :renamed =>
      _ = book.audit.save_component(button, Component { ..was.components[button], name: "Icon" })
    :page =>
      _ = book.audit.save_page(timetables, Page { ..was.pages[timetables], address: "/times" })
    :journey => {
      steps = copy was.journeys[journey_id("Book a crossing")].steps
      _ = book.audit.save_journey(tickets, Journey { ..was.journeys[tickets], steps })
    }
    :exception => {
      spot = Spot { page: timetables, component: picker, check: keyboard }
      book.audit.make_exception(spot, Exception { ..was.exceptions[spot], outcome: :untested })
    }
    :finding => {
      fault = copy was.findings[FindingId(1)].fault
      book.audit.edit_finding(FindingId(1), [keyboard], Fault { ..fault, detail: "See the video." })
    }
  }

  book
}

test "a form that's saved untouched changes nothing, whatever another tab has edited meanwhile" {
  set_time_limit(120s)
  editor = each(editors)
  tab = open_tab(editor.address)
  for change in Edit.all {
    save_elsewhere(tab, first_book())
    tab.click(editor.opener)
    save_elsewhere(tab, edited(change))
    tab.click(editor.accept)
    expect saved_book(tab) == edited(change)
    if tab.count(css("dialog")) > 0 {
      expect problem(tab) == out_of_date
      tab.click("Cancel")
    }
  }
}

test "a form is still saved after another tab has recorded a result or a claim" {
  set_time_limit(120s)
  editor = each(editors)
  tab = open_tab(editor.address)
  tab.click(editor.opener)
  var book = example_book()
  book.audit.record(:component(component_id("Date picker")), check_id("1.1.1"), :untested)
  book.drop_claim(FindingId(3))
  save_elsewhere(tab, book)
  tab.click(editor.accept)
  expect tab.count(css("dialog")) == 0
}

test "an exception isn't removed once another tab has changed it" {
  set_time_limit(120s)
  tab = open_tab(Dialog.remove_exception.address)
  save_elsewhere(tab, first_book())
  tab.click(Dialog.remove_exception.opener)
  save_elsewhere(tab, edited(:exception))
  tab.click("Remove the exception")
  expect saved_book(tab) == edited(:exception) and problem(tab) == out_of_date
}

test "a new exception doesn't name a fault that another tab has merged, or taken its check off" {
  set_time_limit(120s)
  (picker, keyboard, first) = (component_id("Date picker"), check_id("2.1.1"), FindingId(1))
  tab = open_tab(part_address("Date picker", "Home"))
  tab.click("Exception: 2.1.1")
  tab.click("It passes here")
  tab.type("Why it's different", "It's a plain field here")

  var book = example_book()
  fault = Fault { title: "Escape does nothing" }
  if each(true, false) {
    second = book.audit.log_finding([keyboard], :shared(picker), fault)
    _ = book.merge(Set.of([first, second]), :shared(picker))
  } else {
    book.audit.edit_finding(first, [check_id("4.1.2")], fault)
  }

  save_elsewhere(tab, book)
  tab.click("Save the exception")
  expect saved_book(tab) == book and problem(tab) == out_of_date
}

test "a retest isn't recorded in another client's book, which another tab has opened" {
  tab = open_tab("/findings/1")
  tab.click("Record a retest")
  tab.click("It's fixed")
  save_elsewhere(tab, edited(:cover))
  tab.click("Record the retest")
  expect status(tab) == "Fix claimed" and problem(tab) == out_of_date
}

test "whatever was begun in one book is finished in that book, and in no other" {
  set_time_limit(120s)
  dialog = each(Dialog.all)
  tab = open_tab(dialog.address)

  // In the first three books, a number may stand for something else.
  for book in [edited(:cover), edited(:check), edited(:renamed), first_book()] {
    save_elsewhere(tab, first_book())
    tab.reload()
    dialog.fill_in(tab)
    save_elsewhere(tab, book)
    tab.click(dialog.accept)
    if book == first_book() {
      expect saved_book(tab) != book
    } else {
      expect saved_book(tab) == book and tab.is_visible(out_of_date)
    }
  }
}

// A tab that has been in the background can be pressed before it hears of the other's save.
test "Undo and Redo don't erase a save that this tab hasn't heard of yet" {
  button = each("Undo", "Redo")
  tab = open_tab("/findings/1")
  tab.click("Drop the claim")
  if button == "Redo" { tab.click("Undo") }
  save_elsewhere(tab, edited(:finding), is_heard: false)
  tab.click(button)
  expect saved_book(tab) == edited(:finding) and tab.is_visible("See the video.")
}

test "a change is made on top of a save that this tab hasn't heard of yet" {
  tab = open_tab("/findings/3")
  var book = edited(:finding)
  save_elsewhere(tab, book, is_heard: false)
  tab.click("Drop the claim")
  book.drop_claim(FindingId(3))
  expect saved_book(tab) == book
}
