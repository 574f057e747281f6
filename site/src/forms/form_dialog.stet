import router
import widgets/dialog
import ./form_state { form_state }

// A form in a dialog. A click outside does nothing, so a slip of the mouse loses no typing. It
// isn't saved once another tab has changed what it's about. `remove` labels a button for
// `on.remove`.
//
// A form's `save` returns what's wrong, or else closes the form and returns none. So its handler is
// always `on.save={@form.show_problem(save())}`.
pub view FormDialog(
  form: form_state,
  title: Str,
  accept: Str,
  remove: Str? = none,
  on.save,
  on.remove,
  on.close,
  children: view(),
) {
  var is_edited = false

  task guard_typing {
    run while @is_edited

    await router.ask_before_leaving("Leave without saving this form?")
  }

  <dialog.AlertDialog class="form-dialog" role="dialog" aria-label={title} on.close={on.close()}>
    <form novalidate on.input={@is_edited = true} on.submit={if form.may_go_on() { on.save() }}>
      <h2>{title}</h2>
      children()
      if remove is some(label) {
        <p>
          <button type="button" class="link" on.click={if form.may_go_on() { on.remove() }}>
            {label}
          </button>
        </p>
      }
      if form.problem is some(message) { <p class="alert danger" role="alert">{message}</p> }
      <footer>
        <button type="button" on.click={on.close()}>"Cancel"</button>
        <button class="primary">{accept}</button>
      </footer>
    </form>
  </dialog.AlertDialog>
}
