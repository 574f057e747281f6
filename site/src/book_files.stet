// Saving the book as a file, and putting another in its place.
import browser
import json
import router
import ./error_toast { show_error }
import ./example { example_book }
import ./rules/book { Book, read_book }
import ./store

pub fn save_to_file() {
  Files.download(File([json.encode(store.book)], "{store.book.cover.title} {store.today()}.json"))
}

pub action open_file(file: File) {
  skip if running

  text = await Files.read_text(file) else ""
  opened = read_book(text) else {
    show_error("That file isn't a findings book, or it's damaged. Nothing was changed.")
    return
  }

  await offer(opened)
}

pub action open_example() {
  skip if running

  await offer(example_book())
}

fn offer(other: Book) {
  question = "Open “{other.cover.title}”?"
  if await store.confirm(:book, question, replacement_warning(), "Replace it") {
    replace_book("open another book", other)
  }
}

pub fn replacement_warning() -> Text {
  "This replaces “{store.book.cover.title}”, since the browser keeps one book at a time. To keep it, save it to a file first."
}

pub fn replace_book(label: Str, other: Book) {
  store.attempt(label, book => book = other)
  router.replace("/")
}
