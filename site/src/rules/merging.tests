import json
import time
import ./audit { Exception }
import ./book { Book, read_book }
import ./finding { Claim, Fault, FindingId, Place }
import ./shop { Shop, new_shop }

fn Shop.merge(edit self, ids: [FindingId], place: Place) -> FindingId {
  var book = Book(audit: @audit)
  kept = book.merge(Set.of(ids), place)
  @audit = book.audit
  kept
}

test "the merged fault has the lowest number and its title, the worst severity and every detail" {
  var shop = new_shop()
  ids = [
    Fault { title: "First", severity: :minor, detail: "One." },
    Fault { title: "Second", severity: :critical },
    Fault { title: "Third", severity: :moderate, detail: "Three." },
  ].map(fault => shop.audit.log_finding([shop.keyboard], :page(shop.home), fault))
  expect shop.merge(ids.reversed(), :shared(shop.picker)) == ids[0]
  expect shop.audit.findings.values().map(finding => finding.fault)
    == [Fault { title: "First", severity: :critical, detail: "One.\n\nThree." }]
}

test "a number leads to the merged fault after further merges, and isn't given out again" {
  var shop = new_shop()
  place = Place.page(shop.home)
  (a, b, c) = (shop.log(place, "A"), shop.log(place, "B"), shop.log(place, "C"))
  _ = shop.merge([b, c], place)
  _ = shop.merge([a, b], place)
  expect [a, b, c].all(number => shop.audit.finding_numbered(number) == a)
  expect shop.merge([a, c], place) fails :gone
  expect shop.merge([a, a], place) fails :too_few
  expect shop.log(place, "D") == FindingId(4)
}

test "an exception for another component doesn't follow the fault, then or later" {
  var shop = new_shop()
  shop.record_all(:passed)
  first = shop.log(:shared(shop.picker))
  shop.make_exception(shop.home, [first])
  _ = shop.merge([first, shop.log(:page(shop.checkout))], :shared(shop.form))
  expect shop.verdicts() == "failed failed passed, failed, failed"
  expect shop.audit.exceptions.values()
    == [Exception { outcome: :passed, reason: "It's a text field" }]
}

test "an exception doesn't spare a page that another of them failed in its own content" {
  var shop = new_shop()
  shop.record_all(:passed)
  (own, shared) = (shop.log(:page(shop.home)), shop.log(:shared(shop.picker)))
  shop.make_exception(shop.home, [shared])
  shop.make_exception(shop.checkout, [shared])
  _ = shop.merge([own, shared], :shared(shop.picker))
  expect shop.verdicts() == "failed passed passed, passed, failed"
}

test "a fault that has stayed on a page that its component left can't be merged off it" {
  var shop = new_shop()
  ids = [shop.log(:local(shop.about, shop.picker), "A"), shop.log(:shared(shop.picker), "B")]
  expect shop.merge(ids, :shared(shop.picker)) fails :leaves_out
}

fn january(day: Int) -> time.Date { time.Date.of(2027, 1, day) else panic("that's a date") }

test "the merged fault is open, even if a wrong clock has dated an old fix last" {
  var shop = new_shop()
  place = Place.page(shop.home)
  (a, b) = (shop.log(place, "A"), shop.log(place, "B"))
  var book = Book(audit: shop.audit)
  book.retest(b, shop.home, january(30), true)
  book.retest(b, shop.home, january(2), false)
  _ = book.merge(Set.of([a, b]), place)
  expect book.status(a) == :open
  expect book.history(a).map(entry => entry.day()) == [january(2), january(30)]
}

test "the latest claim stays waiting, under its own number, through merges and a retest" {
  var shop = new_shop()
  place = Place.page(shop.home)
  (a, b, c) = (shop.log(place, "A"), shop.log(place, "B"), shop.log(place, "C"))
  var book = Book(audit: shop.audit)
  for (id, day) in [(a, 5), (b, 3), (c, 9)] { book.claim_fix(id, Claim { day: january(day) }) }
  _ = book.merge(Set.of([b, c]), place)
  _ = book.merge(Set.of([a, b]), place)
  expect book.claims.keys() == [a] and book.claims[a].day == january(9)
  expect book.history(a).map(entry => entry.number) == [b, a, c]
  book.retest(a, shop.home, january(10), false)
  expect book.history(a).map(entry => entry.number) == [b, a, c, a]
}

test "a file can't give one number to two faults" {
  var shop = new_shop()
  place = Place.page(shop.home)
  _ = shop.merge([shop.log(place, "A"), shop.log(place, "B")], place)
  _ = shop.merge([shop.log(place, "C"), shop.log(place, "D")], place)
  text = json.encode(Book(audit: shop.audit))
  expect text.contains(`"also_reported_as":[2]`) and read_book(text) is not none

  // F3 is in the book, F4 is merged into it, and F5 is still to come.
  number = each(1, 3, 4, 5)
  expect read_book(text.replace(`"also_reported_as":[2]`, "\"also_reported_as\":[{number}]"))
    is none
}
