// A small audit for the rules' tests to start from.
import ./audit {
  Audit, Check, CheckId, Exception, Journey, JourneyId, Outcome, Page, PageId, Spot, Step,
}
import ./finding { Fault, FindingId, Place }
import ./name { Name }
import ./nesting { Component, ComponentId }

// The picker is inside the form, which is on Home and Checkout. About has no components, and the
// journey goes from About to Checkout.
pub data Shop {
  audit: Audit,
  keyboard: CheckId,
  picker: ComponentId,
  form: ComponentId,
  home: PageId,
  checkout: PageId,
  about: PageId,
  buying: JourneyId,
}

pub fn new_shop() -> Shop {
  var audit = Audit()
  keyboard = audit.save_check(none, Check { code: "2.1.1", title: "Keyboard" })
  picker = audit.save_component(none, Component { name: "Picker" })
  form = audit.save_component(none, Component { name: "Form", parts: [picker] })
  home = audit.save_page(none, Page { name: "Home", parts: [form] })
  checkout = audit.save_page(none, Page { name: "Checkout", parts: [form] })
  about = audit.save_page(none, Page { name: "About" })
  steps: List<Step> = [Step { page: about }, Step { page: checkout }]
  buying = audit.save_journey(none, Journey { name: "Buying", steps })
  Shop { audit, keyboard, picker, form, home, checkout, about, buying }
}

pub fn Shop.add_check(edit self, code: Name) -> CheckId {
  @audit.save_check(none, Check { code, title: "It works" })
}

pub fn Shop.log(edit self, place: Place, title: Name = "It traps the focus") -> FindingId {
  @audit.log_finding([@keyboard], place, Fault { title })
}

// Records that the picker passes on one page, where these faults of its own don't occur.
pub fn Shop.make_exception(edit self, page: PageId, waives: List<FindingId>) {
  spot = Spot { page, component: @picker, check: @keyboard }
  @audit.make_exception(spot, Exception { outcome: :passed, reason: "It's a text field", waives })
}

// Records one outcome for every page and component.
pub fn Shop.record_all(edit self, outcome: Outcome) {
  for page in [@home, @checkout, @about] { @audit.record(:page(page), @keyboard, outcome) }
  for part in [@picker, @form] { @audit.record(:component(part), @keyboard, outcome) }
}

// The verdicts on Home, Checkout, About, the journey and the check, in that order.
pub fn Shop.verdicts(self) -> Text {
  pages = [@home, @checkout, @about].map(page => @audit.verdict(page, @keyboard).name).join(" ")
  journey = @audit.journey_verdict(@audit.journeys[@buying])
  "{pages}, {journey.name}, {@audit.check_verdict(@keyboard).name}"
}
