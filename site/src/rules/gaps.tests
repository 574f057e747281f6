import ./audit { Exception }
import ./shop { new_shop }

test "an untested component is one gap, which a fault beside it doesn't hide" {
  var shop = new_shop()
  shop.record_all(:passed)
  expect gaps(shop.audit) == []
  shop.audit.record(:component(shop.picker), shop.keyboard, :untested)
  _ = shop.log(:shared(shop.form))
  expect gaps(shop.audit) == [Gap { place: :shared(shop.picker), checks: [shop.keyboard] }]
}

test "a component that no page relies on isn't a gap, but an untested exception is" {
  var shop = new_shop()
  shop.record_all(:passed)
  shop.audit.record(:component(shop.picker), shop.keyboard, :untested)
  shop.excuse(shop.home, [])
  expect gaps(shop.audit).map(gap => gap.pages(shop.audit)) == [[shop.checkout]]
  spot = Spot { page: shop.checkout, component: shop.picker, check: shop.keyboard }
  shop.audit.make_exception(spot, Exception { outcome: :untested, reason: "It's another version" })
  expect gaps(shop.audit).map(gap => gap.place) == [:local(shop.checkout, shop.picker)]
}
