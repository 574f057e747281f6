import icons { Icon }
import router
import widgets/toasts
import ../rules/audit { CheckId, JourneyId, PageId }
import ../rules/book { Book }
import ../rules/nesting { ComponentId }
import ../rules/refusal { Refusal }
import ../rules/topic { Topic }
import ../store

pub type Removal = page(PageId) | component(ComponentId) | journey(JourneyId) | check(CheckId)

fn Removal.apply(self, edit book: Book) fails Refusal {
  match self {
    :page(id) => book.audit.remove_page(id)
    :component(id) => book.audit.remove_component(id)
    :journey(id) => book.audit.remove_journey(id)
    :check(id) => book.audit.remove_check(id)
  }
}

fn Removal.topic(self) -> Topic {
  match self {
    :page(id) => :page(id)
    :component(id) => :component(id)
    :journey(id) => :journey(id)
    :check(id) => :check(id)
  }
}

table consequence(removal: Removal) -> Str {
  :page(_)      => "Its own results and its exceptions go with it."
  :component(_) => "Its results and its exceptions go with it. What it holds stays in the book, but is no longer carried by it."
  :journey(_)   => "Its pages stay in the book."
  :check(_)     => "Every result and exception for it goes too."
}

// `list` is the screen to go to once the thing is gone.
pub view EditButtons(name: Str, removal: Removal, list: Href, on.open_form) {
  <div class="row">
    <button class="ghost" aria-label="Edit {name}" on.click={on.open_form()}>
      <Icon name={icons.pencil}/>"Edit"
    </button>
    <button class="ghost" aria-label="Remove {name}" on.click={remove(name, removal, list)}>
      <Icon name={icons.trash_2}/>"Remove"
    </button>
  </div>
}

action remove(name: Text, removal: Removal, list: Href) {
  skip if running

  // It's tried on a copy first, so that she isn't asked to confirm what would then be refused.
  var trial = copy store.book
  removal.apply(edit trial) catch refusal {
    toasts.show(refusal.message, kind: :error, duration: 10s)
    return
  }

  if not await store.confirm(removal.topic(), "Remove {name}?", consequence(removal), "Remove it") {
    return
  }

  if store.attempt("remove {name}", book => removal.apply(edit book)) { router.replace(list) }
}
