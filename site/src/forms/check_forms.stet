import widgets/toasts
import ../rules/audit { Check, CheckId }
import ../rules/name { read_name }
import ../rules/pasted_checks { read_checks }
import ../store
import ./form_dialog { FormDialog }
import ./form_state { form_state }

// The names of WCAG 2.2's success criteria at levels A and AA.
const wcag: Str = embed "wcag.txt"

pub view AddChecksForm(on.close) {
  var text = ""
  live form = form_state(:addition)
  live pasted = read_checks(@text, store.audit.checks.values())

  fn save() -> Text? {
    if not @pasted.clashes.is_empty() {
      return "Nothing was added. Give each of these lines a reference of its own: {@pasted.clashes.join("; ")}."
    }

    checks = copy @pasted.checks
    if checks.is_empty() { return "There's no new check to add." }
    count = checks.size.with_noun("check", "checks")
    store.change(
      "add {count}",
      book => for check in checks { _ = book.audit.save_check(none, check) },
    ) catch refusal {
      return refusal.message
    }

    toasts.show("Added {count}.")
    on.close()
    none
  }

  <FormDialog
    form={@form}
    title="Add checks"
    accept="Add them"
    on.save={@form.show_problem(save())}
    on.close={on.close()}
  >
    <label>
      "Checks, one on each line"
      <textarea class="lines" placeholder="2.1.1 Keyboard" value={edit @text}></textarea>
      <small>
        "Type or paste them. A line that doesn't begin with a reference is given a number."
      </small>
    </label>
    <p>
      <button type="button" class="link" on.click={@text = "{@text.trim()}\n{wcag}".trim()}>
        "Fill in WCAG 2.2, levels A and AA"
      </button>
    </p>
    <p class="muted" role="status">
      if @pasted.clashes.is_empty() {
        "{@pasted.checks.size.with_noun("new check", "new checks")}."
      } else {
        "Some lines have the same new reference, but different words."
      }
      if not @pasted.repeats.is_empty() { " Left out, as repeats: {@pasted.repeats.join("; ")}." }
    </p>
  </FormDialog>
}

pub view CheckForm(id: CheckId, saved: Check, on.close) {
  var code: Text = saved.code
  var title: Text = saved.title
  live form = form_state(:check(id))

  fn save() -> Text? {
    check = Check {
      code: read_name(@code) else return "Give the check a reference.",
      title: read_name(@title) else return "Say what's checked.",
    }

    _ = store.change("edit a check", book => book.audit.save_check(id, check)) catch refusal {
      return refusal.message
    }

    on.close()
    none
  }

  <FormDialog
    form={@form}
    title="Edit the check"
    accept="Save"
    on.save={@form.show_problem(save())}
    on.close={on.close()}
  >
    <label>
      "Reference"
      <input value={edit @code}/>
      <small>"The checklist is in the order of these."</small>
    </label>
    <label>"What's checked" <input value={edit @title}/></label>
  </FormDialog>
}
