// A small audit for the rules' tests to start from.
import ./audit { Audit, Check, CheckId, Exception, Journey, JourneyId, Page, PageId, Spot, Step }
import ./finding { Fault, FindingId, Source }
import ./name { Name }
import ./nesting { Component, ComponentId }

// The picker is inside the form, which is on Home and Checkout. About has no components, and the
// journey goes from About to Checkout.
pub data Shop {
  audit: Audit,
  keyboard: CheckId,
  picker: ComponentId,
  form: ComponentId,
  home: PageId,
  checkout: PageId,
  about: PageId,
  buying: JourneyId,
}

pub fn new_shop() -> Shop {
  var audit = Audit()
  keyboard = audit.save_check(none, Check { code: "2.1.1", title: "Keyboard" })
  picker = audit.save_component(none, Component { name: "Picker" })
  form = audit.save_component(none, Component { name: "Form", parts: [picker] })
  home = audit.save_page(none, Page { name: "Home", parts: [form] })
  checkout = audit.save_page(none, Page { name: "Checkout", parts: [form] })
  about = audit.save_page(none, Page { name: "About" })
  steps: List<Step> = [Step { page: about }, Step { page: checkout }]
  buying = audit.save_journey(none, Journey { name: "Buying", steps })
  Shop { audit, keyboard, picker, form, home, checkout, about, buying }
}

pub fn Shop.log(edit self, source: Source, title: Name = "It traps the focus") -> FindingId {
  @audit.log_finding(@keyboard, source, Fault { title })
}

// Records that the picker passes on one page, where these faults of its own don't occur.
pub fn Shop.excuse(edit self, page: PageId, waives: List<FindingId>) {
  spot = Spot { page, component: @picker, check: @keyboard }
  @audit.make_exception(spot, Exception { outcome: :passed, reason: "It's a text field", waives })
}
