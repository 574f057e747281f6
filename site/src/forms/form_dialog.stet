import widgets/dialog

// A form in a dialog. A click outside does nothing, so a slip of the mouse loses no typing.
pub view FormDialog(title: Str, accept: Str, problem: Str?, on.save, on.close, children: view()) {
  <dialog.AlertDialog class="form-dialog" role="dialog" aria-label={title} on.close={on.close()}>
    <form novalidate on.submit={on.save()}>
      <h2>{title}</h2>
      children()
      if problem is some(message) { <p class="alert danger" role="alert">{message}</p> }
      <footer>
        <button type="button" on.click={on.close()}>"Cancel"</button>
        <button class="primary">{accept}</button>
      </footer>
    </form>
  </dialog.AlertDialog>
}
