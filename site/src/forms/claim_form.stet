import ../rules/finding { Claim, FindingId }
import ../store
import ../wording { finding_code }
import ./form_dialog { FormDialog }

pub view ClaimForm(id: FindingId, on.close) {
  var note = ""
  var problem: Text? = none

  fn save() {
    statement = Claim { day: store.today(), note: @note.trim() }
    store.change("record a claim", book => book.claim_fix(id, statement)) catch refusal {
      @problem = refusal.message
      return
    }

    on.close()
  }

  <FormDialog
    title="The client says {finding_code(id)} is fixed"
    about={:findings(Set.of([id]), :overruled_if_open)}
    accept="Record the claim"
    problem={@problem}
    on.save={save()}
    on.close={on.close()}
  >
    <p>"This puts it in the retest plan. No verdict changes until you've retested it."</p>
    <label>"What they changed (optional)" <textarea value={edit @note}></textarea></label>
  </FormDialog>
}
