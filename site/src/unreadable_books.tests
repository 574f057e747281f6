import test_tabs { BrowserTab, open_blank_tab }

with test_tabs

const download = "download what was saved"

fn open_with(saved: Str) -> BrowserTab {
  tab = open_blank_tab()
  tab.store(:local, "book", saved)
  tab.visit("/components/21")
  tab
}

test "an unreadable book is offered through changes and reloads, until it's discarded" {
  tab = open_with(`{"cover": broken`)
  tab.click("Passed: 1.4.10")
  tab.reload()
  tab.click(download)
  expect tab.downloads()[0].text() == `{"cover": broken`
  tab.click("discard it")
  tab.click("Discard it")
  expect not tab.is_visible(download)
  tab.reload()
  expect not tab.is_visible(download) and tab.is_checked("Passed: 1.4.10")
}
