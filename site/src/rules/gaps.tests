import time
import ./audit { Exception }
import ./book { Book }
import ./shop { Shop, new_shop }

test "an untested component is one gap, which a fault beside it doesn't hide" {
  var shop = new_shop()
  shop.record_all(:passed)
  expect gaps(shop.audit) == []
  shop.audit.record(:component(shop.picker), shop.keyboard, :untested)
  _ = shop.log(:shared(shop.form))
  expect gaps(shop.audit) == [Gap { place: :shared(shop.picker), checks: [shop.keyboard] }]
}

test "a component that no page relies on isn't a gap, but an untested exception is" {
  var shop = new_shop()
  shop.record_all(:passed)
  shop.audit.record(:component(shop.picker), shop.keyboard, :untested)
  shop.make_exception(shop.home, [])
  expect gaps(shop.audit).map(gap => gap.pages(shop.audit)) == [[shop.checkout]]
  spot = Spot { page: shop.checkout, component: shop.picker, check: shop.keyboard }
  shop.audit.make_exception(spot, Exception { outcome: :untested, reason: "It's another version" })
  expect gaps(shop.audit).map(gap => gap.place) == [:local(shop.checkout, shop.picker)]
}

// The picker needs a test of its own on Home, and everything else passes.
fn shop_with_doubt() -> (Shop, Spot) {
  var shop = new_shop()
  shop.record_all(:passed)
  spot = Spot { page: shop.home, component: shop.picker, check: shop.keyboard }
  shop.audit.make_exception(spot, Exception { outcome: :untested, reason: "It's another version" })
  (shop, spot)
}

test "an untested exception is a failure, and not a gap, until it names the shared fault" {
  var (shop, spot) = shop_with_doubt()
  fault = shop.log(:shared(shop.picker))
  expect shop.audit.spot_verdict(spot) == :failed and gaps(shop.audit) == []
  shop.audit.make_exception(spot, Exception { ..shop.audit.exceptions[spot], waives: [fault] })
  expect shop.audit.spot_verdict(spot) == :untested
  expect gaps(shop.audit).map(gap => gap.place) == [:local(shop.home, shop.picker)]
}

test "an untested exception is a gap again once the fault over it is fixed" {
  var (shop, spot) = shop_with_doubt()
  here = Place.local(shop.home, shop.picker)
  (place, tried) = each((here, shop.home), (Place.shared(shop.picker), shop.checkout))
  fault = shop.log(place)
  expect gaps(shop.audit) == []
  var book = Book(audit: shop.audit)
  book.retest(fault, tried, time.Date.of(2027, 1, 4) else panic("that's a date"), true, passing: [
    shop.keyboard,
  ])
  expect book.audit.spot_verdict(spot) == :untested
  expect gaps(book.audit) == [Gap { place: here, checks: [shop.keyboard] }]
}

test "a fault in another component doesn't hide an untested exception" {
  var (shop, _) = shop_with_doubt()
  _ = shop.log(:shared(shop.form))
  expect gaps(shop.audit).map(gap => gap.place) == [:local(shop.home, shop.picker)]
}
