import ./shop { Shop, new_shop }

test "a nested component is on every page that has its holder" {
  shop = new_shop()
  expect shop.audit.components_on(shop.home) == [shop.form, shop.picker]
  expect shop.audit.pages_with(shop.picker) == [shop.home, shop.checkout]
}

test "a component can't be put inside itself, directly or not" {
  var shop = new_shop()
  for part in [shop.picker, shop.form] {
    looped = Component { name: "Picker", parts: [part] }
    expect shop.audit.save_component(shop.picker, looped) fails :holds_itself
  }
}

test "a name can't be used twice, though its owner can respell it" {
  var shop = new_shop()
  expect shop.audit.save_component(none, Component { name: "PICKER" }) fails :name_taken
  expect shop.audit.save_page(shop.about, Page { name: "home" }) fails :name_taken
  expect shop.audit.save_journey(none, Journey { name: "buying" }) fails :name_taken
  expect shop.audit.save_page(shop.home, Page { name: "HOME" }) == shop.home
}

test "a component that's removed leaves its holders, and takes its parts off their pages" {
  var shop = new_shop()
  shop.audit.remove_component(shop.form)
  expect shop.audit.components_on(shop.home) == []
  expect shop.audit.components.keys() == [shop.picker]
}

test "a page stays for as long as a journey goes through it" {
  var shop = new_shop()
  expect shop.audit.remove_page(shop.about) fails :in_journey
  shop.audit.remove_journey(shop.buying)
  shop.audit.remove_page(shop.about)
  expect shop.audit.pages.keys() == [shop.home, shop.checkout]
  expect shop.audit.save_page(shop.about, Page { name: "About" }) fails :gone
}
