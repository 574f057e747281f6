// Whatever hasn't been saved isn't left behind without a question.
import test_tabs { BrowserTab, css, open_tab, role, wait }
import ./dialogs { every_field }
import ./example { check_id, example_book, page_address }
import ./rules/finding { Fault }
import ./steps { go_to, save_elsewhere }

with test_tabs

fn asks_at_reload(tab: BrowserTab) -> Bool {
  before = tab.browser_messages().size
  tab.reload()
  tab.browser_messages()[before..] == ["Leave site?"]
}

test "the tab asks before it's left exactly when the latest save failed" {
  (first_fails, last_fails) = (each(false, true), each(false, true))
  tab = open_tab("/findings/1")
  tab.set_storage_full(first_fails)
  tab.click("Drop the claim")
  tab.set_storage_full(last_fails)
  tab.click(each("Undo", "Withdraw"))
  if tab.count(css("dialog")) > 0 { tab.click("Withdraw it") }

  // Moving between screens loses nothing, so that's never held up.
  go_to(tab, "Retest")
  go_to(tab, "Report")
  tab.back()
  expect tab.address() == "/retest" and tab.browser_messages() == []
  expect asks_at_reload(tab) == last_fails
}

test "the warning of a failed save is in sight at the foot of every long screen" {
  set_time_limit(120s)
  (width, height) = each((1280, 400), (700, 400), (320, 600))
  tab = open_tab("/findings/1")
  tab.resize(width, height)
  tab.set_storage_full(true)
  tab.click("Drop the claim")
  for section in [
    "Overview", "Checklist", "Pages", "Components", "Journeys", "Findings", "Report",
  ] {
    go_to(tab, section)
    tab.press("end")
    wait(1s)
    box = tab.bounding_box(role(:alert))
    expect not box.overlaps(tab.bounding_box(css(".shell > header")))
    expect tab.bounding_box(css("h1")).y < 0.0 and 0.0 <= box.y <= F64(height) - box.height
  }
}

test "Back doesn't throw away a fault that's half written" {
  tab = open_tab("/")
  go_to(tab, "Findings")
  tab.click("Log a fault")
  tab.type("Details and advice (optional)", "Tab skips the calendar.")
  tab.back()
  expect tab.address() == "/findings"
  expect tab.value("Details and advice (optional)") == "Tab skips the calendar."
}

test "the tab asks before it's left exactly while a form has typing in it" {
  set_time_limit(120s)
  (dialog, field) = each(every_field)
  tab = open_tab(dialog.address)
  for (is_typed, is_canceled) in [(false, false), (true, false), (true, true)] {
    tab.click(dialog.opener)
    if is_typed { tab.type(field, "Something") }
    if is_canceled { tab.click("Cancel") }
    expect asks_at_reload(tab) == (is_typed and not is_canceled)
  }
}

test "every form keeps its typing while another tab changes what's drawn behind it" {
  set_time_limit(120s)
  (dialog, field) = each(every_field)
  tab = open_tab(dialog.address)
  tab.click(dialog.opener)
  tab.type(field, "Something")
  var book = example_book()
  for id in book.claims.keys() { book.drop_claim(id) }
  for component in book.audit.components.keys() {
    for code in ["1.4.10", "2.1.1", "2.4.2"] {
      _ = book.audit.log_finding([check_id(code)], :shared(component), Fault {
        title: "It's broken",
      })
    }
  }

  save_elsewhere(tab, book)
  expect tab.count(css("dialog")) == 1 and tab.value(field) == "Something"
}

test "a form with no typing in it closes when she goes back, even within one page" {
  tab = open_tab(page_address("Timetables"))
  tab.click("the results for its own content")
  tab.click("Log a fault: 1.2.2")
  tab.back()
  expect tab.address() == page_address("Timetables") and tab.count(css("dialog")) == 0
  go_to(tab, "Findings")
  tab.click("Log a fault")
  tab.back()
  expect tab.address() == page_address("Timetables") and tab.count(css("dialog")) == 0
  tab.forward()
  expect tab.address() == "/findings" and tab.count(css("dialog")) == 0
}
