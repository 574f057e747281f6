import test_tabs { css, open_tab }
import ../example { component_address, page_address }

with test_tabs

// A form's address and opener, one of its pickers, and a name that's offered there.
const pickers: List<(Text, Text, Text, Text)> = [
  (page_address("Contact us"), "Edit Contact us", "Components on it", "Route map"),
  (component_address("Fare table"), "Edit Fare table", "Components inside it", "Route map"),
  (component_address("Fare table"), "Edit Fare table", "Directly on these pages", "Contact us"),
]

test "whatever is left in a picker is saved, or else the form says what's wrong with it" {
  set_time_limit(120s)
  (address, opener, field, name) = each(pickers)
  (typed, chip) = each((copy name, copy name), (name.upper_ascii(), copy name), ("Zebra", "Zebra"))
  tab = open_tab(address)
  tab.click(opener)
  tab.type(field, typed)
  tab.click("Save")
  if typed == "Zebra" and name == "Contact us" {
    expect tab.texts(css("dialog .alert")) == ["There's no page called “Zebra”."]
  } else {
    tab.click(opener)
    expect tab.texts(css(".chip")).has("{chip} ×")
  }
}
