import test_tabs { BrowserTab, css, open_tab }

with test_tabs

const notice = css(".alert.example")

fn byline(tab: BrowserTab) -> Text { tab.texts(css("main hgroup p")).first() else "" }

fn save_details(tab: BrowserTab, client: Str, auditor: Str) {
  tab.click("Details")
  tab.type("Client (optional)", client)
  tab.type("Auditor (optional)", auditor)
  tab.click("Save")
}

test "the line under the title has whoever is named, and editing it ends the example" {
  tab = open_tab("/")
  save_details(tab, "", "Imani Ross")
  expect byline(tab) == "By Imani Ross" and not tab.is_visible(notice)
  tab.click("Undo")
  expect tab.is_visible("Undone: edit the audit's details")
  expect byline(tab) == "For Skerray Ferries, by Imani Ross" and tab.is_visible(notice)
  tab.click("Redo")
  expect tab.is_visible("Redone: edit the audit's details") and byline(tab) == "By Imani Ross"
  save_details(tab, "Skerray Ferries", "")
  expect byline(tab) == "For Skerray Ferries"
}
