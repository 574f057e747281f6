import test_tabs { css, open_tab }
import ./steps { status }

with test_tabs

test "the search goes straight to a component, whose section is then marked" {
  tab = open_tab("/")
  tab.press("control+k")
  tab.type(css("dialog input"), "fare tab")
  tab.press("enter")
  expect tab.texts(css("h1")) == ["Fare table"]
  expect tab.texts(css("nav [aria-current]")) == ["Components"]
}

test "the keys undo and redo, but not behind an open form" {
  tab = open_tab("/findings/1")
  tab.click("Drop the claim")
  tab.click("Edit")
  tab.focus("Cancel")
  tab.press("control+z")
  tab.click("Cancel")
  expect status(tab) == "Open"
  tab.press("control+z")
  expect status(tab) == "Fix claimed"
  tab.press("control+shift+z")
  expect status(tab) == "Open"
}
