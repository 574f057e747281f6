import ../rules/finding { Claim, FindingId }
import ../store
import ../wording { finding_code }
import ./form_dialog { FormDialog }
import ./form_state { form_state }

pub view ClaimForm(id: FindingId, on.close) {
  var note = ""
  live form = form_state(:findings(Set.of([id]), :overruled_if_open))

  fn save() -> Text? {
    statement = Claim { day: store.today(), note: @note.trim() }
    store.change("record a claim", book => book.claim_fix(id, statement)) catch refusal {
      return refusal.message
    }

    on.close()
    none
  }

  <FormDialog
    form={@form}
    title="The client says {finding_code(id)} is fixed"
    accept="Record the claim"
    on.save={@form.show_problem(save())}
    on.close={on.close()}
  >
    <p>"This puts it in the retest plan. No verdict changes until you've retested it."</p>
    <label>"What they changed (optional)" <textarea value={edit @note}></textarea></label>
  </FormDialog>
}
