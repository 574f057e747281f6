import test_tabs { BrowserTab, css, open_blank_tab, open_tab, wait }
import ./example { component_address }

with test_tabs

const download = "download what was saved"

fn open_with(saved: Str) -> BrowserTab {
  tab = open_blank_tab()
  tab.store(:local, "book", saved)
  tab.visit(component_address("Fare table"))
  tab
}

test "an unreadable book is offered through changes and reloads, until it's discarded" {
  tab = open_with(`{"cover": broken`)
  tab.click("Passed: 1.4.10")
  tab.reload()
  tab.click(download)
  expect tab.downloads()[0].text() == `{"cover": broken`
  tab.click("discard it")
  tab.click("Discard it")
  expect not tab.is_visible(download)
  tab.reload()
  expect not tab.is_visible(download) and tab.is_checked("Passed: 1.4.10")
}

fn in_offer(at: Int, button: Str) -> Text {
  css("main > .alert:nth-child({at + 1}) button", text: button)
}

// What each of the downloads on offer gives.
fn offered(tab: BrowserTab) -> List<Text> {
  wait(1s)  // The browser drops downloads after the tenth in a second.
  before = tab.downloads().size
  for at in 0..tab.count(css("button", text: download)) { tab.click(in_offer(at, download)) }
  tab.downloads()[before..].map(file => file.text())
}

type Move = change | reload | set_full(Bool) | damage | discard(at: u8, agrees: Bool)
type Moves = List<Move> where it.size <= 8

test "every unreadable book is offered, exactly, until she discards that one" (moves: Moves) {
  set_time_limit(120s)
  tab = open_with("broken")

  // `in_place` is the one that no save has replaced yet.
  var kept = Set<Text>(), in_place: Text? = "broken", is_full = false
  kept.add("broken")
  for step, move in moves {
    match move {
      :change => {
        tab.click(if tab.is_checked("Passed: 1.4.10") { "N/A: 1.4.10" } else { "Passed: 1.4.10" })
        if not is_full { in_place = none }
      }
      :reload => tab.reload()
      :set_full(now) => {
        is_full = now
        tab.set_storage_full(now)
      }
      :damage => if in_place is none {
        tab.store(:local, "book", "broken {step}")
        tab.reload()
        kept.add("broken {step}")
        in_place = "broken {step}"
      }
      :discard(n, agrees) => if kept.size > 0 {
        at = Int(n) % kept.size
        text = copy offered(tab)[at]
        tab.click(in_offer(at, "discard it"))
        tab.click(if agrees { "Discard it" } else { "Cancel" })
        if agrees { kept.swap_remove(text) }
        if agrees and in_place == text { in_place = none }
      }
    }

    expect tab.count(css("button", text: download)) == kept.size
    expect Set.of(offered(tab)) == kept
  }
}

test "discarding an unreadable book keeps what another tab has saved since, and that tab hears" {
  tab = open_with("broken")
  other = open_tab(component_address("Fare table"))
  if each(true, false) {
    tab.set_storage_full(true)
    tab.click("N/A: 1.4.10")
    tab.set_storage_full(false)
  }

  tab.click("discard it")
  other.click("Passed: 1.4.10")
  expect offered(other) == ["broken"]
  tab.click("Discard it")
  expect offered(tab) == [] and offered(other) == []
  other.reload()
  expect other.is_checked("Passed: 1.4.10")
}
