import router
import widgets/dialog
import ../rules/refusal { Refusal }
import ../rules/topic { Topic }
import ../store

// The audit for a form to draw from. It follows other tabs until they put the form out of date, and
// is then as it was at first, so that she can still see what she had chosen.
pub helper audit_for(about: Topic) {
  var seen = store.book
  pub live audit = if about.still_stands(@seen, store.book) { store.audit } else { @seen.audit }
}

// A form in a dialog. A click outside does nothing, so a slip of the mouse loses no typing. It
// isn't saved once another tab has changed what it's `about`. `remove` labels a button for
// `on.remove`.
pub view FormDialog(
  title: Str,
  about: Topic,
  accept: Str,
  remove: Str? = none,
  problem: Str?,
  on.save,
  on.remove,
  on.close,
  children: view(),
) {
  var seen = store.book
  var is_out_of_date = false
  var is_edited = false

  task guard_typing {
    run while @is_edited

    await router.ask_before_leaving("Leave without saving this form?")
  }

  fn may_go_on() -> Bool {
    @is_out_of_date = not store.still_stands(about, @seen)
    not @is_out_of_date
  }

  shown: Str? = if @is_out_of_date { Refusal.out_of_date.message } else { problem }

  <dialog.AlertDialog class="form-dialog" role="dialog" aria-label={title} on.close={on.close()}>
    <form novalidate on.input={@is_edited = true} on.submit={if may_go_on() { on.save() }}>
      <h2>{title}</h2>
      children()
      if remove is some(label) {
        <p>
          <button type="button" class="link" on.click={if may_go_on() { on.remove() }}>
            {label}
          </button>
        </p>
      }
      if shown is some(message) { <p class="alert danger" role="alert">{message}</p> }
      <footer>
        <button type="button" on.click={on.close()}>"Cancel"</button>
        <button class="primary">{accept}</button>
      </footer>
    </form>
  </dialog.AlertDialog>
}
