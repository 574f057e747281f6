// What a tab does about another tab's save, once one of its own has failed.
import test_tabs { BrowserTab, css, open_tab, role }
import ./example { component_address }
import ./steps { save_elsewhere, saved_book, start_audit }

with test_tabs

const question = "Replace what another tab has saved?"

test "a tab whose save failed asks before it replaces another tab's book" {
  tab = open_tab(component_address("Fare table"))
  tab.set_storage_full(true)
  tab.click("Passed: 1.4.10")
  tab.set_storage_full(false)
  other = open_tab("/")
  start_audit(other, "Library")

  tab.click("N/A: 1.1.1")
  expect saved_book(tab)?.cover.title == "Library" and tab.is_visible(question)
  tab.click("Cancel")
  expect saved_book(tab)?.cover.title == "Library" and other.texts(css("h1")) == ["Library"]
  expect tab.is_checked("Passed: 1.4.10") and tab.is_checked("N/A: 1.1.1")
  tab.click("Save them to a file")

  tab.click("N/A: 1.4.3")
  tab.click("Cancel")
  tab.click("Undo")
  tab.click("Replace it")
  expect tab.stored(:local, "book") == tab.downloads()[0].text() and tab.count(css(".alert")) == 0
  tab.reload()
  expect tab.is_checked("Passed: 1.4.10") and other.texts(css("h1")) == ["Booking site audit"]
}

fn titled(title: Str) -> Book {
  var other = example_book()
  other.cover.title = title
  other
}

// With `yes_too_late`, another tab saves again while the question is open, and she declines that.
type Answer = yes | no | yes_too_late
type Move = set_full(Bool) | other_saves(is_heard: Bool) | change_here(Answer)
type Moves = List<Move> where it.size <= 8

test "another tab's book is replaced only after a yes to that very book" (
  starts_unsaved: Bool,
  moves: Moves,
) {
  set_time_limit(120s)
  tab = open_tab(component_address("Fare table"))
  start: List<Move> = if starts_unsaved { [:set_full(true), :change_here(:no)] } else { [] }

  // Each of the other tab's books has its own title, and `mine` is that of the one that's here.
  var mine = "Booking site audit", stored: Text? = none
  var is_full = false, is_unsaved_here = false, is_theirs_unseen = false
  for at, move in start + moves {
    match move {
      :set_full(now) => {
        is_full = now
        tab.set_storage_full(now)
      }
      :other_saves(is_heard) => {
        save_elsewhere(tab, titled("Book {at}"), is_heard: is_heard)
        stored = "Book {at}"
        if is_unsaved_here { is_theirs_unseen = true } else { mine = "Book {at}" }
      }
      :change_here(answer) => {
        button = if tab.is_checked("Passed: 1.4.10") { "N/A: 1.4.10" } else { "Passed: 1.4.10" }
        tab.click(button)
        expect tab.is_visible(question) == is_theirs_unseen
        if is_theirs_unseen {
          if answer == :yes_too_late {
            save_elsewhere(tab, titled("Book {at}"))
            stored = "Book {at}"
            tab.click("Replace it")
          }

          tab.click(if answer == :yes { "Replace it" } else { "Cancel" })
          is_theirs_unseen = answer != :yes
        }

        is_unsaved_here = is_full or is_theirs_unseen
        if not is_unsaved_here { stored = mine }
        expect tab.is_checked(button)
      }
    }

    expect saved_book(tab)?.cover.title == stored
      and tab.is_visible(role(:alert)) == is_unsaved_here
  }
}

// Some of these close a form, follow another question, or move to another screen.
const changes: List<List<Text>> = [
  ["Undo"],
  ["Record a claimed fix", "Record the claim"],
  ["Withdraw", "Withdraw it"],
  ["Overview", "Details", "Save"],
]

test "every kind of change waits for the answer" {
  set_time_limit(120s)
  tab = open_tab("/findings/1")
  tab.set_storage_full(true)
  tab.click("Drop the claim")
  tab.set_storage_full(false)
  save_elsewhere(tab, titled("Library"))
  for button in each(changes) { tab.click(button) }
  expect saved_book(tab)?.cover.title == "Library" and tab.is_visible(question)
  tab.click("Replace it")
  expect saved_book(tab)?.cover.title == "Booking site audit"
}
