import icons { Icon }
import router
import ../dropped_exceptions { dropped_by, list_dropped }
import ../error_toast { show_error }
import ../rules/audit { CheckId, JourneyId, PageId, Spot }
import ../rules/book { Book }
import ../rules/nesting { ComponentId }
import ../rules/refusal { Refusal }
import ../rules/topic { Topic }
import ../store

pub type Removal = page(PageId) | component(ComponentId) | journey(JourneyId) | check(CheckId)

fn Removal.apply(self, edit book: Book) fails Refusal {
  match self {
    :page(id) => book.audit.remove_page(id)
    :component(id) => book.audit.remove_component(id)
    :journey(id) => book.audit.remove_journey(id)
    :check(id) => book.audit.remove_check(id)
  }
}

// Tries the removal on a copy. A component can take the exceptions of what it holds with it, so
// those are listed. A page or a check takes only its own.
fn Removal.exceptions_to_list(self, book: Book) -> List<Spot> fails Refusal {
  dropped = dropped_by(book, trial => @apply(edit trial))
  if self is :component(_) { dropped } else { [] }
}

fn Removal.topic(self) -> Topic {
  match self {
    :page(id) => :page(id)
    :component(id) => :component(id)
    :journey(id) => :journey(id)
    :check(id) => :check(id)
  }
}

table consequence(removal: Removal) -> Str {
  :page(_)      => "Its own results and its exceptions go with it."
  :component(_) => "Its results and its exceptions go with it. What it holds stays in the book, but is no longer carried by it."
  :journey(_)   => "Its pages stay in the book."
  :check(_)     => "Every result and exception for it goes too."
}

// `list` is the screen to go to once the thing is gone.
pub view EditButtons(name: Str, removal: Removal, list: Href, on.open_form) {
  <div class="row">
    <button class="ghost" aria-label="Edit {name}" on.click={on.open_form()}>
      <Icon name={icons.pencil}/>"Edit"
    </button>
    <button class="ghost" aria-label="Remove {name}" on.click={remove(name, removal, list)}>
      <Icon name={icons.trash_2}/>"Remove"
    </button>
  </div>
}

action remove(name: Text, removal: Removal, list: Href) {
  skip if running

  // It's tried first, so that she isn't asked to confirm what would then be refused.
  told = removal.exceptions_to_list(store.book) catch refusal {
    show_error(refusal.message)
    return
  }

  var detail: Text = consequence(removal)
  if not told.is_empty() { detail += " {list_dropped(told)}" }
  if not await store.confirm(removal.topic(), "Remove {name}?", detail, "Remove it") { return }

  is_removed = store.attempt("remove {name}", book => {
    if removal.exceptions_to_list(book) != told { fail Refusal.out_of_date }
    removal.apply(edit book)
  })

  if is_removed { router.replace(list) }
}
