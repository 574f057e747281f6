import test_tabs { css, open_tab }

with test_tabs

test "the search goes straight to a component, whose section is then marked" {
  tab = open_tab("/")
  tab.press("control+k")
  tab.type(css("dialog input"), "fare tab")
  tab.press("enter")
  expect tab.texts(css("h1")) == ["Fare table"]
  expect tab.texts(css("nav [aria-current]")) == ["Components"]
}

test "the keys undo and redo, but not behind an open form" {
  tab = open_tab("/findings/1")
  tab.click("Drop the claim")
  tab.click("Edit")
  tab.focus("Cancel")
  tab.press("control+z")
  tab.click("Cancel")
  expect tab.texts(css(".facts .badge")) == ["Open"]
  tab.press("control+z")
  expect tab.texts(css(".facts .badge")) == ["Fix claimed"]
  tab.press("control+shift+z")
  expect tab.texts(css(".facts .badge")) == ["Open"]
}
