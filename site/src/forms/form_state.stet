// How a form outlasts whatever another tab does to the book.
//
// Each form makes one `form_state`, which has its only copy of the book, and gives that to its
// FormDialog. What she types is in vars, which start from the book and don't follow it. A list
// that's drawn afresh, such as the names that a picker suggests, comes straight from `store.audit`.
// But an id that the form holds may have gone from there, or have come to mean something else, so
// it's looked up by what's in this file.
import ../rules/audit { PageId }
import ../rules/refusal { Refusal }
import ../rules/topic { Topic, means_the_same }
import ../store

pub helper form_state(about: Topic) {
  var seen = store.book
  var is_out_of_date = false
  var latest_problem: Text? = none

  // For a heading, which never changes.
  pub live audit_at_opening = @seen.audit

  // For a field that picks records. It follows other tabs while this is still the same book, even
  // if the form is out of date, so that she's offered what's there and can see what she had picked.
  pub live audit_to_pick_from = if means_the_same(@seen, store.book) {
    store.audit
  } else {
    @seen.audit
  }

  // For the details of what the form is about. It follows other tabs until they change that.
  pub live audit_to_describe = if about.still_stands(@seen, store.book) {
    store.audit
  } else {
    @seen.audit
  }

  pub live problem: Text? = if @is_out_of_date {
    Refusal.out_of_date.message
  } else {
    @latest_problem
  }

  pub fn show_problem(found: Text?) { @latest_problem = found }

  // Looks for another tab's save, and says whether the form can still be saved.
  pub fn may_go_on() -> Bool {
    @is_out_of_date = not store.still_stands(about, @seen)
    not @is_out_of_date
  }
}

// For a page that she has put in a list, where it stays until she takes it out.
pub fn name_of_listed_page(id: PageId) -> Text {
  store.audit.pages.get(id)?.name else "A removed page"
}

// For a text field that only some books need. Once it has appeared it stays, and so keeps its text.
pub view StaysOnceNeeded(is_needed: Bool, children: view()) {
  var was_needed = false

  task notice_need {
    run while is_needed

    @was_needed = true
  }

  if is_needed or @was_needed { children() }
}
