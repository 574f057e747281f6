import ./shop { Shop, new_shop }

test "a nested component is on every page that has its holder" {
  shop = new_shop()
  expect shop.audit.components_on(shop.home) == [shop.form, shop.picker]
  expect shop.audit.pages_with(shop.picker) == [shop.home, shop.checkout]
}

test "a component can't be put inside itself, directly or not" {
  var shop = new_shop()
  for part in [shop.picker, shop.form] {
    looped = Component { name: "Picker", parts: [part] }
    expect shop.audit.save_component(shop.picker, looped) fails :holds_itself
  }
}

test "a name can't be used twice, though its owner can respell it" {
  var shop = new_shop()
  expect shop.audit.save_component(none, Component { name: "PICKER" }) fails :name_taken
  expect shop.audit.save_page(shop.about, Page { name: "home" }) fails :name_taken
  expect shop.audit.save_journey(none, Journey { name: "buying" }) fails :name_taken
  expect shop.audit.save_page(shop.home, Page { name: "HOME" }) == shop.home
}

test "a part is listed once, and a journey has a step" {
  var shop = new_shop()
  parts: List<ComponentId> = [shop.picker, shop.form, shop.picker]
  expect shop.audit.save_page(shop.home, Page { name: "Home", parts }) fails :listed_twice
  expect shop.audit.save_component(none, Component { name: "Panel", parts }) fails :listed_twice
  expect shop.audit.save_journey(shop.buying, Journey { name: "Buying" }) fails :no_steps
}

test "a component that's removed leaves its holders, and takes its parts off their pages" {
  var shop = new_shop()
  shop.audit.remove_component(shop.form)
  expect shop.audit.components_on(shop.home) == []
  expect shop.audit.components.keys() == [shop.picker]
}

test "a page stays for as long as a journey goes through it" {
  var shop = new_shop()
  expect shop.audit.remove_page(shop.about) fails :in_journey
  shop.audit.remove_journey(shop.buying)
  shop.audit.remove_page(shop.about)
  expect shop.audit.pages.keys() == [shop.home, shop.checkout]
  expect shop.audit.save_page(shop.about, Page { name: "About" }) fails :gone
}

test "the checklist is in the order of its references, and each is used once" {
  var shop = new_shop()
  _ = shop.audit.save_check(none, Check { code: "1.4.10", title: "Reflow" })
  _ = shop.audit.save_check(none, Check { code: "1.4.3", title: "Contrast" })
  codes = shop.audit.checklist().map(id => "{shop.audit.checks[id].code}")
  expect codes == ["1.4.3", "1.4.10", "2.1.1"]
  expect shop.audit.save_check(none, Check { code: "2.1.1", title: "Again" }) fails :code_taken
}

test "a finding replaces a pass, which doesn't come back when it's withdrawn" {
  var shop = new_shop()
  picker = Subject.component(shop.picker)
  shop.audit.record(picker, shop.keyboard, :passed)
  finding = shop.log(:shared(shop.picker))
  expect shop.audit.record(picker, shop.keyboard, :passed) fails :needs_retest
  shop.audit.withdraw_finding(finding)
  expect shop.audit.result_of(picker, shop.keyboard) == :untested
}

test "a fault isn't logged twice, and a withdrawn finding's number isn't reused" {
  var shop = new_shop()
  first = shop.log(:shared(shop.picker), "No label")
  expect shop.log(:shared(shop.picker), "no label") fails :makes_repeat
  shop.audit.withdraw_finding(first)
  expect shop.log(:shared(shop.picker), "No label") == FindingId(2)
}

test "a fault can't be reworded into a repeat of another in its place" {
  var shop = new_shop()
  _ = shop.log(:shared(shop.picker), "No label")
  other = shop.log(:shared(shop.picker), "No arrows")
  elsewhere = shop.log(:shared(shop.form), "No legend")
  expect shop.audit.edit_finding(other, [shop.keyboard], Fault {
    title: "no label",
  }) fails :makes_repeat

  shop.audit.edit_finding(other, [shop.keyboard], Fault { title: "NO ARROWS", severity: :minor })
  shop.audit.edit_finding(elsewhere, [shop.keyboard], Fault { title: "No label" })
  expect shop.audit.findings.map((_, finding) => "{finding.fault.title}")
    == ["No label", "NO ARROWS", "No label"]
}

test "a fault isn't open both for one page and for every page" {
  var shop = new_shop()
  var places: List<Place> = [:shared(shop.picker), :local(shop.home, shop.picker)]
  if each(false, true) { places.reverse() }
  _ = shop.log(places[0], "No label")
  expect shop.log(places[1], "no label") fails :makes_twin
  other = shop.log(places[1], "No arrows")
  expect shop.audit.edit_finding(other, [shop.keyboard], Fault {
    title: "No label",
  }) fails :makes_twin

  expect shop.audit.faults_on(shop.home, shop.keyboard).size == 2
}

test "nothing that a finding is recorded against can be removed" {
  var shop = new_shop()
  _ = shop.log(:local(shop.home, shop.picker))
  expect shop.audit.remove_page(shop.home) fails :has_findings
  expect shop.audit.remove_component(shop.picker) fails :has_findings
  expect shop.audit.remove_check(shop.keyboard) fails :has_findings
}

test "a shared fault is on each page that has its component, and a local one on one page" {
  var shop = new_shop()
  shared = shop.log(:shared(shop.picker))
  local = shop.log(:local(shop.home, shop.picker), "It fades into the photo")
  expect shop.audit.pages_today(shared) == [shop.home, shop.checkout]
  expect shop.audit.shown_journeys(shared) == [shop.buying]
  expect shop.audit.pages_today(local) == [shop.home]
  expect shop.audit.shown_journeys(local) == []
}

test "an exception takes one fault off one page, and doesn't cover a later fault" {
  var shop = new_shop()
  first = shop.log(:shared(shop.picker))
  shop.make_exception(shop.home, [first])
  later = shop.log(:shared(shop.picker), "The arrows do nothing")
  expect shop.audit.pages_today(first) == [shop.checkout]
  expect shop.audit.pages_today(later) == [shop.home, shop.checkout]
  expect shop.make_exception(shop.about, [first]) fails :gone
}

test "an exception doesn't come back with a component that had left the page" {
  var shop = new_shop()
  finding = shop.log(:shared(shop.picker))
  shop.make_exception(shop.home, [finding])
  _ = shop.audit.save_component(shop.form, Component { name: "Form" })
  _ = shop.audit.save_component(shop.form, Component { name: "Form", parts: [shop.picker] })
  expect shop.audit.pages_today(finding) == [shop.home, shop.checkout]
}

test "one untested component keeps its pages, their journeys and the check from passing" {
  var shop = new_shop()
  expect shop.verdicts() == "untested untested untested, untested, untested"
  shop.record_all(:passed)
  expect shop.verdicts() == "passed passed passed, passed, passed"
  shop.audit.record(:component(shop.picker), shop.keyboard, :untested)
  expect shop.verdicts() == "untested untested passed, untested, untested"
}

test "a shared fault fails its pages, apart from one that has an exception" {
  var shop = new_shop()
  shop.record_all(:passed)
  finding = shop.log(:shared(shop.picker))
  expect shop.verdicts() == "failed failed passed, failed, failed"
  shop.make_exception(shop.checkout, [finding])
  expect shop.verdicts() == "failed passed passed, passed, failed"
}

test "an open fault fails its check even when it's on no page" {
  var shop = new_shop()
  shop.record_all(:passed)
  _ = shop.log(:shared(shop.picker))
  shop.audit.remove_component(shop.form)
  expect shop.verdicts() == "passed passed passed, passed, failed"
}

test "a check that applies nowhere isn't called passed, and doesn't hold a journey back" {
  var shop = new_shop()
  shop.record_all(:not_applicable)
  expect shop.verdicts() == "not_applicable not_applicable not_applicable, passed, not_applicable"
}

test "nothing passes for being empty" {
  var no_checks = Audit(), no_pages = Audit()
  page = no_checks.save_page(none, Page { name: "Home" })
  check = no_pages.save_check(none, Check { code: "1", title: "Keyboard" })
  expect no_checks.page_verdict(page) == :untested
  expect no_pages.check_verdict(check) == :untested
  expect no_pages.journey_verdict(Journey { name: "Nowhere" }) == :untested
}

test "faults are repeats or twins if they share any check" {
  var shop = new_shop()
  (labels, names) = (shop.add_check("3.3.2"), shop.add_check("4.1.2"))
  (everywhere, here) = (Place.shared(shop.picker), Place.local(shop.home, shop.picker))
  fault = Fault { title: "No label" }
  _ = shop.audit.log_finding([shop.keyboard, labels], everywhere, fault)
  expect shop.audit.log_finding([names, labels], everywhere, fault) fails :makes_repeat
  expect shop.audit.log_finding([names, labels], here, fault) fails :makes_twin
  expect shop.audit.log_finding([], here, fault) fails :no_checks
  expect shop.audit.log_finding([names], here, fault) == FindingId(2)
}
