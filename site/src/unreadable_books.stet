// A saved book that can't be read may still be worth mending by hand, so it's offered as a download
// until she discards it.
import browser
import storage
import ./rules/book { read_book }
import ./store { storage_key }

// Such a book stays in its place until the next save. The slot then moves it to "book.unread", or
// to "book.unread.2" and so on if that's taken.
fn stored_unreadable() -> Map<Text, Text> {
  var found = Map<Text, Text>()
  for key in Storage.keys(:local) {
    is_in_place = key == storage_key and store.is_unreadable
    if not is_in_place and not key.starts_with("{storage_key}.unread") { continue }
    text = Storage.get(:local, key) else continue

    // Another tab may have saved a good book there since the slot looked.
    if not is_in_place or read_book(text) is none { found[key] = text }
  }

  found
}

pub view UnreadableBooks() {
  var texts = List<Text>()
  live other_tabs = storage.watch(storage_key, on.outside_change: look())

  fn look() { @texts = Set.of(stored_unreadable().values()).keys() }

  task look_after_saves {
    restart on store.book, store.is_unreadable, store.is_unsaved

    look()
  }

  action discard(text: Text) {
    skip if running

    detail =
      "This erases it from the browser, and can't be undone. To keep a copy, download it first."
    if not await store.confirm(:storage, "Discard the unreadable book?", detail, "Discard it") {
      return
    }

    for key, stored in stored_unreadable() {
      if stored == text { _ = Storage.set(:local, key, none) }
    }

    look()
  }

  for text in @texts {
    <div class="alert danger unreadable" role="alert">
      <div>
        "A book that was saved here can't be read"
        if store.is_unreadable and not store.is_unsaved { ", so this is the example" }
        ". You can "
        <button class="link" on.click={Files.download(File([text], "unreadable book.json"))}>
          "download what was saved"
        </button>
        ", or "
        <button class="link" on.click={discard(text)}>"discard it"</button>"."
      </div>
    </div>
  }
}
