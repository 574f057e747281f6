import ../rules/audit { Exception, Outcome, Spot }
import ../rules/name { read_name }
import ../store
import ../wording { check_name, finding_code }
import ./form_dialog { FormDialog }
import ./form_state { form_state }

const outcomes: List<(Outcome, Text)> = [
  (:passed, "It passes here"),
  (:not_applicable, "The check doesn't apply here"),
  (:untested, "It needs a test of its own here"),
]

pub view ExceptionForm(spot: Spot, saved: Exception?, on.close) {
  var outcome: Outcome = saved?.outcome else :untested
  var reason: Text = saved?.reason else ""
  var waives =
    Set.of(saved?.waives else store.audit.own_faults(:component(spot.component), spot.check))
  live form = form_state(:exception(spot))

  fn save() -> Text? {
    given = read_name(@reason) else return "Say why this page is different."
    still_logged = @waives.keys().filter(id => store.audit.findings.has(id))
    exception = Exception { outcome: @outcome, reason: given, waives: still_logged }
    store.change(
      "make an exception",
      book => book.audit.make_exception(spot, exception),
    ) catch refusal {
      return refusal.message
    }

    on.close()
    none
  }

  fn remove() {
    store.attempt("remove an exception", book => book.audit.remove_exception(spot))
    on.close()
  }

  (audit, at_opening) = (store.audit, @form.audit_at_opening)
  faults = audit.own_faults(:component(spot.component), spot.check)

  <FormDialog
    form={@form}
    title="Exception for {at_opening.components[spot.component].name} on {at_opening.pages[spot.page].name}"
    accept="Save the exception"
    remove={if saved is not none { "Remove the exception" } else { none }}
    on.save={@form.show_problem(save())}
    on.remove={remove()}
    on.close={on.close()}
  >
    <fieldset>
      <legend>{check_name(at_opening, spot.check)}</legend>
      for (choice, words) in outcomes key choice {
        <label>
          <input
            type="radio"
            name="outcome"
            checked={@outcome == choice}
            on.change={@outcome = choice}
          />
          {words}
        </label>
      }
      <small>"If it fails here alone, log a fault instead, and choose only this page."</small>
    </fieldset>
    if not faults.is_empty() {
      <fieldset>
        <legend>"Faults that don't carry to this page"</legend>
        for id in faults {
          <label>
            <input
              type="checkbox"
              checked={@waives.has(id)}
              on.change={if checked { @waives.add(id) } else { @waives.swap_remove(id) }}
            />
            "{finding_code(id)} {audit.findings[id].fault.title}"
          </label>
        }
        <small>"Any other fault still fails this page, including one that's found later."</small>
      </fieldset>
    }
    <label>"Why it's different" <input value={edit @reason}/></label>
  </FormDialog>
}
