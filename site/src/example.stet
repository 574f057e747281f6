// The audit that a first visit shows. It's made by the same methods as anyone else's.
import time
import ./rules/audit {
  Audit, Check, CheckId, Exception, Journey, Page, PageId, Spot, Step, Subject,
}
import ./rules/book { Book, Cover }
import ./rules/finding { Claim, Fault, FindingId, Place, Severity }
import ./rules/name { Name }
import ./rules/nesting { Component, ComponentId }

const checks: List<(Name, Name)> = [
  ("1.1.1", "Non-text content"), ("1.2.2", "Captions"), ("1.3.1", "Info and relationships"),
  ("1.4.3", "Contrast"), ("1.4.10", "Reflow"), ("2.1.1", "Keyboard"), ("2.4.2", "Page titled"),
  ("2.4.7", "Focus visible"), ("2.5.8", "Target size"), ("3.3.1", "Error identification"),
  ("3.3.2", "Labels or instructions"), ("4.1.2", "Name, role, value"),
]

const components: List<(Name, List<Text>)> = [
  ("Icon button", []),
  ("Text field", []),
  ("Main menu", []),
  ("Site header", ["Main menu"]),
  ("Site footer", []),
  ("Date picker", ["Icon button"]),
  ("Sailing search", ["Date picker", "Text field"]),
  ("Passenger form", ["Date picker", "Text field"]),
  ("Fare table", ["Icon button"]),
  ("Card payment", ["Text field"]),
  ("Route map", []),
]

// Each page has the site's header and footer too.
const pages: List<(Name, Text, List<Text>)> = [
  ("Home", "/", ["Sailing search"]),
  ("Timetables", "/timetables", ["Date picker", "Fare table"]),
  ("Search results", "/book/sailings", ["Sailing search", "Fare table"]),
  ("Passenger details", "/book/passengers", ["Passenger form"]),
  ("Payment", "/book/payment", ["Card payment"]),
  ("Confirmation", "/book/done", []),
  ("Sign in", "/account/sign-in", ["Text field"]),
  ("My bookings", "/account/bookings", []),
  ("Change booking", "/account/bookings/change", ["Sailing search", "Passenger form"]),
  ("Service updates", "/updates", []),
  ("Island guide", "/islands/skerray", ["Route map", "Sailing search"]),
  ("Contact us", "/contact", ["Text field"]),
]

const journeys: List<(Name, List<(Text, Text)>)> = [
  (
    "Book a crossing",
    [
      ("Home", "Choose a route and a day"),
      ("Search results", "Pick a sailing"),
      ("Passenger details", "Say who's traveling"),
      ("Payment", "Pay by card"),
      ("Confirmation", "Get the tickets"),
    ],
  ),
  (
    "Change a booking",
    [
      ("Sign in", "Enter a password"), ("My bookings", "Find the trip"),
      ("Change booking", "Move the date"),
    ],
  ),
  ("Show my tickets", [("Sign in", "Enter a password"), ("My bookings", "Open the tickets")]),
  (
    "Ask about a cancellation",
    [("Service updates", "Read the notice"), ("Contact us", "Send a question")],
  ),
]

pub fn example_book() -> Book {
  cover = Cover {
    title: "Booking site audit",
    client: "Skerray Ferries",
    auditor: "Imani Ross",
    is_example: true,
  }

  var book = Book(cover)
  {
    add_sample(edit book.audit)
    add_results(edit book.audit)
    add_shared_faults(edit book)
    add_other_faults(edit book)
  } catch _ {
    panic("the example breaks a rule")
  }

  book
}

fn add_sample(edit audit: Audit) {
  for (code, title) in checks { _ = audit.save_check(none, Check { code, title }) }
  for (name, held) in components {
    parts = held.map(it => component(audit, it))
    _ = audit.save_component(none, Component { name, parts })
  }

  for (name, address, held) in pages {
    var parts: List<ComponentId> = [component(audit, "Site header")]
    parts.extend(held.map(it => component(audit, it)))
    parts.push(component(audit, "Site footer"))
    _ = audit.save_page(none, Page { name, address, parts })
  }

  for (name, stops) in journeys {
    steps = stops.map(stop => Step { page: page(audit, stop.0), action: stop.1 })
    _ = audit.save_journey(none, Journey { name, steps })
  }
}

fn add_results(edit audit: Audit) {
  for id in audit.pages.keys() { pass_all(edit audit, :page(id), ["1.2.2", "3.3.1", "3.3.2"]) }
  for id in audit.components.keys() {
    has_fields = ["Text field", "Card payment"].has(audit.components[id].name)
    skipped: List<Text> = if has_fields {
      ["1.2.2", "2.4.2"]
    } else {
      ["1.2.2", "2.4.2", "3.3.1", "3.3.2"]
    }

    pass_all(edit audit, :component(id), skipped)
  }

  leave_untested(edit audit, :page(page(audit, "My bookings")), ["1.4.10", "2.1.1", "2.5.8"])
  leave_untested(edit audit, :component(component(audit, "Route map")), ["1.4.10", "2.5.8"])
  leave_untested(edit audit, :component(component(audit, "Fare table")), ["1.4.10"])
}

fn pass_all(edit audit: Audit, subject: Subject, not_applicable: [Text]) {
  for id in audit.checks.keys() {
    applies = not not_applicable.has(audit.checks[id].code)
    audit.record(subject, id, if applies { :passed } else { :not_applicable })
  }
}

fn leave_untested(edit audit: Audit, subject: Subject, codes: [Text]) {
  for code in codes { audit.record(subject, check(audit, code), :untested) }
}

fn add_shared_faults(edit book: Book) {
  picker = component(book.audit, "Date picker")
  days = log(edit book, "2.1.1", :shared(picker), Fault {
    title: "Calendar days can't be reached by keyboard",
    severity: :critical,
    detail: "Tab skips the calendar and the arrow keys do nothing, so no date can be chosen without a mouse. Make the days a grid that the arrow keys move through.",
  })

  book.audit.make_exception(
    Spot {
      page: page(book.audit, "Timetables"),
      component: picker,
      check: check(book.audit, "2.1.1"),
    },
    Exception {
      outcome: :passed,
      reason: "Here it falls back to the browser's own date field",
      waives: [days],
    },
  )
  book.claim_fix(days, Claim { day: december(14), note: "Arrow keys added in release 4.2" })

  names = log(edit book, "4.1.2", :shared(component(book.audit, "Icon button")), Fault {
    title: "Icon buttons have no accessible name",
    detail: "A screen reader says only “button”. Give each one a name that says what it does.",
  })

  book.claim_fix(names, Claim { day: december(2), note: "Tooltips added" })
  book.retest(
    names,
    page(book.audit, "Home"),
    december(7),
    false,
    note: "The tooltips aren't exposed as names",
  )

  fares = log(edit book, "1.3.1", :shared(component(book.audit, "Fare table")), Fault {
    title: "Fares aren't tied to their headers",
    severity: :moderate,
    detail: "The table is made of divs, so a price is read out with no sailing or ticket type.",
  })

  book.claim_fix(fares, Claim { day: december(14), note: "Rebuilt as a real table" })

  card = log(edit book, "3.3.1", :shared(component(book.audit, "Card payment")), Fault {
    title: "A declined card gets only a red border",
    severity: :critical,
    detail: "Nothing says what went wrong, on the screen or to a screen reader.",
  })

  book.claim_fix(card, Claim { day: december(16) })
}

fn add_other_faults(edit book: Book) {
  home = page(book.audit, "Home")
  _ = log(edit book, "1.4.3", :local(home, component(book.audit, "Main menu")), Fault {
    title: "Menu links fade into the harbor photo",
    severity: :moderate,
    detail: "White text on the sky measures 1.9:1. On other pages the menu has a solid background.",
  })

  _ = log(edit book, "1.1.1", :shared(component(book.audit, "Route map")), Fault {
    title: "The route map has no text alternative",
  })

  _ = log(edit book, "2.4.2", :page(page(book.audit, "Confirmation")), Fault {
    title: "The page's title is “Untitled”",
    severity: :minor,
  })

  outline = log(edit book, "2.4.7", :shared(component(book.audit, "Site footer")), Fault {
    title: "Footer links hide the focus outline",
  })

  book.claim_fix(outline, Claim { day: december(2), note: "Removed outline: none" })
  book.retest(outline, home, december(7), true, passing: [check(book.audit, "2.4.7")])
}

fn log(edit book: Book, code: Str, place: Place, fault: Fault) -> FindingId {
  book.audit.log_finding([check(book.audit, code)], place, fault)
}

fn december(day: Int) -> time.Date { time.Date.of(2026, 12, day) else panic("that's no date") }

fn check(audit: Audit, code: Str) -> CheckId {
  audit.checks.keys().first_where(id => audit.checks[id].code == code) else panic("no such check")
}

fn page(audit: Audit, name: Str) -> PageId {
  audit.pages.keys().first_where(id => audit.pages[id].name == name) else panic("no such page")
}

fn component(audit: Audit, name: Str) -> ComponentId {
  found = audit.components.keys().first_where(id => audit.components[id].name == name)
  found else panic("no such component")
}

test "the example has a journey with each verdict" {
  audit = example_book().audit
  expect audit.journeys.values().map(it => audit.journey_verdict(it))
    == [:failed, :failed, :untested, :passed]
}
