import test_tabs { css, open_tab }

with test_tabs

test "an address that leads nowhere says so, and offers a way back" {
  tab = open_tab("/nowhere")
  expect tab.is_visible("There's no such screen")
  tab.click("Go to the overview")
  expect tab.texts(css("h1")) == ["Booking site audit"]
}
