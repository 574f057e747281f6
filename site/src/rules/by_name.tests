import ./shop { new_shop }

test "a name finds its component however it's spelled, and a new name adds one" {
  var shop = new_shop()
  ids = find_or_add_components(edit shop.audit, ["picker ", "Map", " ", "PICKER", "map"])
  expect ids.map(id => "{shop.audit.components[id].name}") == ["Picker", "Map"]
  expect ids[0] == shop.picker and shop.audit.components.size == 3
}

test "a component moves to the pages that are named" {
  var shop = new_shop()
  place_on_pages(edit shop.audit, shop.form, ["About", "Checkout"])
  expect shop.audit.pages_with(shop.picker) == [shop.checkout, shop.about]
  expect shop.audit.pages[shop.checkout].parts == [shop.form]
  expect place_on_pages(edit shop.audit, shop.form, ["Renamed"]) fails :gone
}
