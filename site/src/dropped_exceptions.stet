// An exception goes when its component leaves its page, which can turn an untested page into a
// pass. So she's told which would go, and her yes covers those and no others.
import ./rules/audit { Spot }
import ./rules/book { Book }
import ./rules/refusal { Refusal }
import ./rules/topic { Topic }
import ./store
import ./wording { spot_name }

// Tries a change on a copy of the book, and gives the exceptions that it would drop.
pub fn dropped_by(book: Book, make: fn(edit Book) fails Refusal) -> List<Spot> fails Refusal {
  var trial = copy book
  make(edit trial)
  book.audit.exceptions.keys().filter(spot => not trial.audit.exceptions.has(spot))
}

pub fn list_dropped(spots: [Spot]) -> Text {
  heading = "This drops {spots.size.with_noun("exception", "exceptions")}:"
  heading + spots.map(spot => "\n• {spot_name(store.audit, spot)}").join("")
}

// Saves a page or a component, after a question if that drops any exception. Returns whether it
// did.
pub fn ask_and_save(about: Topic, label: Str, make: fn(edit Book) fails Refusal) -> Bool
    fails Refusal {
  told = dropped_by(store.book, make)
  if not told.is_empty() {
    detail =
      "An exception doesn't come back if its component returns to the page. {list_dropped(told)}"
    if not await store.confirm(about, "Save, and drop exceptions?", detail, "Save anyway") {
      return false
    }
  }

  store.change(label, book => {
    if dropped_by(book, make) != told { fail Refusal.out_of_date }
    make(edit book)
  })

  true
}
