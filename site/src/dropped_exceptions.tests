// A change to the sample drops no exception without a question.
import test_tabs { BrowserTab, css, open_tab }
import ./example { check_id, component_address, example_book, page_address }
import ./rules/audit { Exception, Spot }
import ./rules/book { Book }
import ./steps { go_to, make_exception, open_row, save_elsewhere, saved_book }

with test_tabs

// The exceptions that the open question lists.
fn listed(tab: BrowserTab) -> List<Text> {
  question = tab.texts(css("dialog:not(.form-dialog) p")).join("")
  question.split_text("• ").list()[1..].map(line => "{line.trim()}")
}

fn decline(tab: BrowserTab) {
  tab.click(css("dialog:not(.form-dialog) button", text: "Cancel"))
}

fn last_journey(tab: BrowserTab) -> Text {
  go_to(tab, "Report")
  tab.texts(css("#journeys h3"))[3]
}

test "taking a component off a page asks before its exception is dropped" {
  set_time_limit(120s)
  tab = open_tab("/")
  make_exception(tab, "Contact us", "Text field", "1.4.3", "It needs a test of its own here")
  expect last_journey(tab) == "Ask about a cancellation Untested"
  before = tab.stored(:local, "book")
  open_row(tab, "Pages", "Contact us")
  tab.click("Edit Contact us")
  tab.click("Remove: Text field")
  tab.click("Save")
  expect listed(tab) == ["Text field on Contact us, for 1.4.3 Contrast"]
  decline(tab)
  expect tab.texts(css(".chip")) == ["Site header ×", "Site footer ×"]
  expect tab.stored(:local, "book") == before

  tab.click("Save")
  tab.click("Save anyway")
  expect tab.count(css("dialog")) == 0 and last_journey(tab) == "Ask about a cancellation Passed"
  expect tab.count(css("#exceptions li")) == 1
  tab.click("Undo")
  expect tab.stored(:local, "book") == before

  open_row(tab, "Pages", "Contact us")
  tab.click("Edit Contact us")
  tab.type("Address (optional)", "/help")
  tab.click("Save")
  expect tab.count(css("dialog")) == 0 and tab.stored(:local, "book") != before
}

test "emptying or removing a holder asks about the exceptions inside it" {
  set_time_limit(120s)
  tab = open_tab("/")
  make_exception(tab, "Home", "Main menu", "2.1.1", "It passes here")
  open_row(tab, "Components", "Site header")
  tab.click("Edit Site header")
  tab.click("Remove: Main menu")
  tab.click("Save")
  expect listed(tab) == ["Main menu on Home, for 2.1.1 Keyboard"]
  tab.press("escape")
  expect tab.count(css("dialog")) == 1 and not tab.is_visible("Remove: Main menu")
  tab.click("Cancel")
  tab.click("Remove Site header")
  expect listed(tab) == ["Main menu on Home, for 2.1.1 Keyboard"]
}

// The example, with an exception for each of these checks on every component of every page.
fn with_exceptions(codes: [Text]) -> Book {
  var book = example_book()
  for page in book.audit.pages.keys() {
    for component in book.audit.components_on(page) {
      for code in codes {
        spot = Spot { page, component, check: check_id(code) }
        book.audit.make_exception(spot, Exception { outcome: :untested, reason: "It differs" })
      }
    }
  }

  book
}

// The buttons that lead up to a change, the one that asks for it, and the one that agrees to it.
data Way { address: Text, before: List<Text>, asks: Text = "Save", agrees: Text = "Save anyway" }

// Each way for a component to leave a page. Change booking has the date picker by two routes.
const ways: List<Way> = [
  Way { address: page_address("Home"), before: ["Edit Home", "Remove: Sailing search"] },
  Way {
    address: page_address("Change booking"),
    before: ["Edit Change booking", "Remove: Passenger form"],
  },
  Way {
    address: component_address("Sailing search"),
    before: ["Edit Sailing search", "Remove: Date picker"],
  },
  Way {
    address: component_address("Fare table"),
    before: ["Edit Fare table", "Remove: Timetables"],
  },
  Way {
    address: component_address("Passenger form"),
    before: ["Edit Passenger form", "Remove: Text field", "Remove: Change booking"],
  },
  Way {
    address: component_address("Sailing search"),
    before: [],
    asks: "Remove Sailing search",
    agrees: "Remove it",
  },
]

fn begin(way: Way, book: Book) -> BrowserTab {
  tab = open_tab(way.address)
  save_elsewhere(tab, book)
  for button in way.before { tab.click(button) }
  tab
}

test "the question lists exactly the exceptions that a yes drops, and a no drops none" {
  set_time_limit(120s)
  (way, book) = (each(ways), with_exceptions(["1.2.2", "1.4.3"]))
  tab = begin(way, book)
  tab.click(way.asks)
  expect saved_book(tab) == book
  decline(tab)
  expect saved_book(tab) == book
  tab.click(way.asks)
  shown = listed(tab)
  tab.click(way.agrees)

  (was, now) = (book.audit, saved_book(tab)?.audit else panic("a book is saved"))
  lost = was.exceptions.keys().filter(spot => not now.exceptions.has(spot)).map(spot => {
    check = was.checks[spot.check]
    "{was.components[spot.component].name} on {was.pages[spot.page].name}, for {check.code} {check.title}"
  })

  expect not lost.is_empty() and shown == lost
}

test "a yes doesn't cover an exception that another tab has made since the question" {
  set_time_limit(120s)
  (way, later) = (each(ways), with_exceptions(["1.2.2", "1.4.3"]))
  tab = begin(way, with_exceptions(["1.2.2"]))
  tab.click(way.asks)
  save_elsewhere(tab, later, is_heard: each(true, false))
  tab.click(way.agrees)
  expect saved_book(tab) == later and tab.screen().contains("Another tab has changed the book")
}

test "a long list leaves the question and its buttons in sight on a phone" {
  set_time_limit(120s)
  tab = open_tab(component_address("Site header"))
  tab.resize(390, 700)
  save_elsewhere(tab, with_exceptions(["1.2.2", "1.4.3"]))
  tab.click("Remove Site header")
  expect listed(tab).size == 48
  for target in [css("dialog h2"), css("dialog button", text: "Remove it")] {
    box = tab.bounding_box(target)
    expect 0.0 <= box.y <= 700.0 - box.height
  }
}
