import ./audit { Check, Page }
import ./finding { Fault, Place }
import ./shop { Shop, new_shop }

const day = time.Date.of(2027, 1, 4) else panic("that's a date")

// Everything in the shop passes, apart from one fault in the picker.
fn faulty_shop() -> (Shop, Book, FindingId) {
  var shop = new_shop()
  shop.record_all(:passed)
  finding = shop.log(:shared(shop.picker))
  (copy shop, Book(audit: shop.audit), finding)
}

fn verdicts(shop: Shop, book: Book) -> Text { Shop { ..shop, audit: book.audit }.verdicts() }

const failing = "failed failed passed, failed, failed"
const passing = "passed passed passed, passed, passed"

test "a claim changes no verdict, and one retest closes a shared fault everywhere" {
  var (shop, book, finding) = faulty_shop()
  book.claim_fix(finding, Claim { day, note: "In 2.4" })
  expect book.status(finding) == :claimed and verdicts(shop, book) == failing
  book.retest(finding, shop.home, day, true, passing: [shop.keyboard])
  expect book.status(finding) == :fixed and verdicts(shop, book) == passing
  expect book.audit.findings[finding].retests[0].answers?.note == "In 2.4"
  expect book.claim_fix(finding, Claim { day }) fails :already_fixed
}

test "a retest that fails answers the claim, and leaves the fault open" {
  var (shop, book, finding) = faulty_shop()
  book.claim_fix(finding, Claim { day })
  book.retest(finding, shop.home, day, false)
  expect book.status(finding) == :open and verdicts(shop, book) == failing
}

test "a fault that comes back takes its pass away" {
  var (shop, book, finding) = faulty_shop()
  book.retest(finding, shop.home, day, true, passing: [shop.keyboard])
  book.retest(finding, shop.checkout, day, false)
  expect verdicts(shop, book) == failing
  book.withdraw_finding(finding)
  expect verdicts(shop, book) == "untested untested passed, untested, untested"
}

test "seeing that an old fault is still fixed doesn't pass what's since become untested" {
  var (shop, book, finding) = faulty_shop()
  book.retest(finding, shop.home, day, true, passing: [shop.keyboard])
  book.audit.record(:component(shop.picker), shop.keyboard, :untested)
  book.retest(finding, shop.home, day, true, passing: [shop.keyboard])
  expect verdicts(shop, book) == "untested untested passed, untested, untested"
  expect book.audit.findings[finding].retests.size == 2
}

test "a shared fault that's been fixed can come back on one page alone" {
  var (shop, book, finding) = faulty_shop()
  book.retest(finding, shop.home, day, true, passing: [shop.keyboard])
  fault = copy book.audit.findings[finding].fault
  local = book.audit.log_finding([shop.keyboard], :local(shop.home, shop.picker), fault)
  expect verdicts(shop, book) == "failed passed passed, passed, failed"

  // Then neither is reopened while the other is open.
  expect book.retest(finding, shop.checkout, day, false) fails :reopens_duplicate
  book.retest(local, shop.home, day, true)
  book.retest(finding, shop.checkout, day, false)
  expect book.retest(local, shop.home, day, false) fails :reopens_duplicate
  expect book.audit.open_findings() == [finding]
}

test "twins that are both open in a saved book can be edited and retested, but not reopened" {
  var (shop, book, finding) = faulty_shop()
  place = each(Place.local(shop.home, shop.picker), Place.shared(shop.picker))
  twin = book.audit.log_finding([shop.keyboard], place, Fault { title: "No arrows" })
  text = json.encode(book).replace("No arrows", "It traps the focus")
  var opened = read_book(text) else panic("it opens")
  if place is :local(_, _) {
    opened.audit.edit_finding(twin, [shop.keyboard], Fault {
      title: "It traps the focus",
      severity: :minor,
    })
  }

  opened.retest(finding, shop.home, day, false)
  expect opened.audit.open_findings() == [finding, twin]
  opened.retest(finding, shop.home, day, true)
  expect opened.retest(finding, shop.home, day, false) fails :reopens_duplicate
  expect opened.audit.duplicates_if_reopened(finding) == [twin]
}

test "twins that are both open in a saved book can't come to share another check" {
  var shop = new_shop()
  (labels, names) = (shop.add_check("3.3.2"), shop.add_check("4.1.2"))
  fault = Fault { title: "No label" }
  finding = shop.audit.log_finding([shop.keyboard, labels], :shared(shop.picker), fault)
  twin = shop.log(:local(shop.home, shop.picker), "No arrows")
  text = json.encode(Book(audit: shop.audit)).replace("No arrows", "No label")
  var opened = read_book(text) else panic("it opens")
  expect opened.audit.edit_finding(twin, [shop.keyboard, labels], fault) fails :makes_twin
  expect opened.audit.duplicates_if_edited(twin, [shop.keyboard, labels], fault) == [finding]
  expect opened.audit.edit_finding(twin, [shop.keyboard, names], fault) succeeds
}

test "rewording a fixed fault leaves the pass from its retest, and its checks can't change" {
  var (shop, book, finding) = faulty_shop()
  book.retest(finding, shop.home, day, true, passing: [shop.keyboard])
  book.audit.edit_finding(finding, [shop.keyboard], Fault { title: "No way out" })
  expect verdicts(shop, book) == passing
  labels = book.audit.save_check(none, Check { code: "3.3.2", title: "Labels" })
  checks: List<CheckId> = each([labels], [labels, shop.keyboard])
  expect book.audit.edit_finding(finding, checks, Fault { title: "No" }) fails :checks_settled
}

test "fixing one of two faults isn't a pass" {
  var (shop, book, finding) = faulty_shop()
  other =
    book.audit.log_finding([shop.keyboard], :shared(shop.picker), Fault { title: "No arrows" })
  book.retest(finding, shop.home, day, true, passing: [shop.keyboard])
  expect verdicts(shop, book) == failing
  book.retest(other, shop.home, day, true, passing: [shop.keyboard])
  expect verdicts(shop, book) == passing
}

test "a fault is retested on a page that has it, or by itself if none does" {
  var (shop, book, finding) = faulty_shop()
  expect book.retest(finding, shop.about, day, true) fails :not_there_today
  expect book.retest(finding, none, day, true) fails :not_there_today
  book.audit.remove_component(shop.form)
  book.retest(finding, none, day, true)
  expect book.status(finding) == :fixed
}

test "a saved book reads back, and a damaged one doesn't" {
  var (_, book, finding) = faulty_shop()
  book.claim_fix(finding, Claim { day })
  text = json.encode(book)
  expect read_book(text) == book
  expect read_book(text.first_bytes(200)) is none
  expect read_book("\{}") is none
  expect read_book(text.replace(`"claims":[[1,`, `"claims":[[2,`)) is none
  expect read_book(text.replace(`"parts":[2]`, `"parts":[99]`)) is none
  expect read_book(text.replace(`"passed"`, `"failed"`)) is none
}

// Whether the faulty shop still opens, once a piece of its file has been changed by hand. The tests
// make a harmless change of the same shape too, so that a typing slip can't pass for a refusal.
fn opens_with(from: Str, to: Str) -> Bool {
  text = json.encode(faulty_shop().1)
  expect text.split_text(from).list().size == 2
  read_book(text.replace(from, to)) is not none
}

test "a file can't have a result under an open fault" {
  expect not opens_with(`[{"component":3},1],"passed"`, `[{"component":2},1],"passed"`)
  expect not opens_with(`[{"component":3},1],"passed"`, `[{"component":2},1],"not_applicable"`)
  expect opens_with(`[{"component":3},1],"passed"`, `[{"component":3},1],"not_applicable"`)
  expect not opens_with(`{"shared":2}`, `{"shared":3}`)
  expect not opens_with(`{"shared":2}`, `{"page":4}`)

  // A fault on one page alone says nothing about its component elsewhere.
  expect opens_with(`{"shared":2}`, `{"local":[4,3]}`)
}

test "a file can't have a fault with no check, or with a result under any of its checks" {
  expect not opens_with(`"checks":[1]`, `"checks":[]`)
  expect not opens_with(`"checks":[1]`, `"checks":[1,99]`)

  var shop = new_shop()
  labels = shop.add_check("3.3.2")
  _ = shop.log(:shared(shop.picker))
  has_result = each(true, false)
  if has_result { shop.audit.record(:component(shop.picker), labels, :passed) }
  text = json.encode(Book(audit: shop.audit)).replace(`"checks":[1]`, "\"checks\":[1,{labels}]")
  expect (read_book(text) is none) == has_result
}

test "a file can't put a fixed fault on a page or a check that isn't there, or do that to an open one" {
  var (shop, book, finding) = faulty_shop()
  book.retest(finding, shop.home, day, true)
  text = json.encode(book)
  (from, to, opens) = each(
    ("[5,[1]]", "[6,[1]]", true),
    ("[5,[1]]", "[8,[1]]", false),
    ("[5,[1]]", "[5,[2]]", false),
    (`"is_fixed":true`, `"is_fixed":false`, false),
  )
  expect text.contains(from) and (read_book(text.replace(from, to)) is not none) == opens
}

test "a file can't give two things one name" {
  expect not opens_with(`"name":"About"`, `"name":"HOME "`)
  expect opens_with(`"name":"About"`, `"name":"Homes"`)
  expect not opens_with(`"name":"Form"`, `"name":"picker"`)
  expect opens_with(`"name":"Form"`, `"name":"Home"`)
  for (name, is_free) in [("buying", false), ("Selling", true)] {
    journey = `[1,{"name":"NAME","steps":[{"page":4}]}],`.replace("NAME", name)
    expect opens_with(`"journeys":[`, `"journeys":[` + journey) == is_free
  }

  expect not opens_with(`{"checks":[`, `{"checks":[[2,{"code":"2.1.1","title":"Again"}],`)
  expect opens_with(`{"checks":[`, `{"checks":[[2,{"code":"2.1.2","title":"Keyboard"}],`)
}

test "a file can't list a part twice, or have a journey with no steps" {
  expect not opens_with(`"About","address":"","parts":[]`, `"About","parts":[3,2,3]`)
  expect opens_with(`"About","address":"","parts":[]`, `"About","parts":[3,2]`)
  expect not opens_with(`"parts":[2]`, `"parts":[2,2]`)
  expect not opens_with(`[{"page":6,"action":""},{"page":5,"action":""}]`, `[]`)
  expect opens_with(`[{"page":6,"action":""},{"page":5,"action":""}]`, `[{"page":6},{"page":6}]`)
}

test "a file can't have a blank name, or two records of one id" {
  for name in ["2.1.1", "Keyboard", "Picker", "About", "Buying", "It traps the focus"] {
    expect not opens_with("\"{name}\"", `" "`) and opens_with("\"{name}\"", `"?"`)
  }

  expect not opens_with(`"results":[`, `"results":[[[{"page":4},1],"untested"],`)
  expect not opens_with(`"pages":[`, `"pages":[[4,{"name":"Other"}],`)
  expect opens_with(`"pages":[`, `"pages":[[1,{"name":"Other"}],`)
}

test "a file can't have a component inside itself, at any depth" {
  expect not opens_with(`"Picker","parts":[]`, `"Picker","parts":[2]`)
  expect not opens_with(`"Picker","parts":[]`, `"Picker","parts":[3]`)
  for (parts, is_loop) in [("[3]", true), ("[]", false)] {
    inner = `"Picker","parts":[1]}],[1,{"name":"Icon","parts":` + parts
    expect opens_with(`"Picker","parts":[]`, inner) == not is_loop
  }
}

// Such an exception would give a pass to the component if it were put on that page later.
test "a file can't have an exception for a component that isn't on its page" {
  for (page, has_picker) in [("4", true), ("6", false)] {
    made = `[{"page":` + page + `,"component":2,"check":1},{"outcome":"passed","reason":"Plain"}]`
    expect opens_with(`"exceptions":[]`, `"exceptions":[` + made + "]") == has_picker
  }
}

test "a book that has a fault twice, as an earlier version allowed, still opens" {
  var (shop, book, _) = faulty_shop()
  other =
    book.audit.log_finding([shop.keyboard], :shared(shop.picker), Fault { title: "No arrows" })
  text = json.encode(book).replace("No arrows", "It traps the focus")
  var opened = read_book(text) else panic("it opens")
  expect opened.audit.open_findings().size == 2
  opened.audit.edit_finding(other, [shop.keyboard], Fault { title: "No arrows" })
  expect opened == book
}

test "a file whose numbers have run out opens, and refuses anything new" {
  (shop, book, _) = faulty_shop()
  last = "{Int.max_value()}"
  text = json.encode(book)
    .replace(`"next_id":8`, `"next_id":` + last)
    .replace(`"next_finding":2`, `"next_finding":` + last)
  var opened = read_book(text) else panic("it opens")
  expect opened.audit.log_finding([shop.keyboard], :page(shop.home), Fault {
    title: "No title",
  }) fails :no_numbers

  expect opened.audit.save_page(none, Page { name: "Help" }) fails :no_numbers
  expect read_book(text) == opened
}
