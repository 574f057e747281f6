// What a tab does about another tab's save, once one of its own has failed.
import test_tabs { BrowserTab, css, open_tab }
import ./steps { start_audit }

with test_tabs

const question = "Replace what another tab has saved?"

fn saved_book(tab: BrowserTab) -> Book? { read_book(try tab.stored(:local, "book")) }

test "a tab whose save failed asks before it replaces another tab's book" {
  tab = open_tab("/components/21")
  tab.set_storage_full(true)
  tab.click("Passed: 1.4.10")
  tab.set_storage_full(false)
  other = open_tab("/")
  start_audit(other, "Library")

  tab.click("N/A: 1.1.1")
  expect saved_book(tab)?.cover.title == "Library" and tab.is_visible(question)
  tab.click("Cancel")
  expect saved_book(tab)?.cover.title == "Library" and other.texts(css("h1")) == ["Library"]
  expect tab.is_checked("Passed: 1.4.10") and tab.is_checked("N/A: 1.1.1")
  tab.click("Save them to a file")

  tab.click("N/A: 1.4.3")
  tab.click("Cancel")
  tab.click("Undo")
  tab.click("Replace it")
  expect tab.stored(:local, "book") == tab.downloads()[0].text() and tab.count(css(".alert")) == 0
  tab.reload()
  expect tab.is_checked("Passed: 1.4.10") and other.texts(css("h1")) == ["Booking site audit"]
}
