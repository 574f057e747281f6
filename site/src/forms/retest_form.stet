import widgets/toasts
import ../rules/audit { Audit, CheckId, PageId }
import ../rules/finding { FindingId }
import ../store
import ../wording { check_name, finding_code, finding_places, place_name }
import ./form_dialog { FormDialog }
import ./form_state { form_state }

// She's told of a repeat as a twin too, since only an earlier book can have one.
fn duplicates_to_withdraw(audit: Audit, id: FindingId) -> Text {
  open = audit.duplicates_if_reopened(id)
  "You can withdraw its {if open.size == 1 { "twin" } else { "twins" }} first: {finding_places(audit, open)}."
}

// `suggested` is the page that's chosen at first.
pub view RetestForm(id: FindingId, suggested: PageId? = none, on.close) {
  live form = form_state(:findings(Set.of([id]), :kept))
  live pages_today = @form.audit_to_describe.pages_today(id)
  var page: PageId? = if suggested is some(planned) {
    planned
  } else {
    store.audit.closing_pages(id).first()
  }

  live can_close = @page is not some(tried) or @form.audit_to_describe.closing_pages(id).has(tried)

  // Neither answer is chosen at first, so that a hasty Enter can't close a fault.
  var is_fixed: Bool? = none
  var passing = Set<CheckId>()
  var note = ""

  fn save() -> Text? {
    answer = @is_fixed else return "Say whether it's fixed."
    day = store.today()
    store.change(
      "record a retest",
      book => book.retest(id, @page, day, answer, passing: @passing.keys(), note: @note.trim()),
    ) catch refusal {
      if refusal != :reopens_duplicate { return refusal.message }
      return "{refusal.message} {duplicates_to_withdraw(store.audit, id)}"
    }

    toasts.show("{finding_code(id)} is {if answer { "fixed" } else { "still open" }}.")
    on.close()
    none
  }

  audit = @form.audit_to_describe
  finding = audit.findings[id]

  <FormDialog
    form={@form}
    title="Retest {finding_code(id)}"
    accept="Record the retest"
    on.save={@form.show_problem(save())}
    on.close={on.close()}
  >
    <p>{finding.fault.title}</p>
    if @pages_today.is_empty() {
      <p class="muted">"No page in the sample has this fault, so test the component by itself."</p>
    } else {
      <label>
        "Retested on"
        <select value={edit @page}>
          for offered in @pages_today {
            <option value="{offered}">{audit.pages[offered].name}</option>
          }
        </select>
      </label>
    }
    <fieldset>
      <legend>"What did you find?"</legend>
      <label>
        <input type="radio" name="found" checked={@is_fixed == true} on.change={@is_fixed = true}/>
        "It's fixed"
      </label>
      <label>
        <input
          type="radio"
          name="found"
          checked={@is_fixed == false}
          on.change={@is_fixed = false}
        />
        "It still fails"
      </label>
    </fieldset>
    if @is_fixed == true and @can_close and finding.is_open() and @pages_today.size > 1 {
      <p class="alert">
        "It's a shared fault, so this closes it on all {@pages_today.size} pages."
      </p>
    }
    if @is_fixed == true and @can_close {
      for check in audit.in_order(audit.last_open_for(id)) {
        <label>
          <input
            type="checkbox"
            checked={@passing.has(check)}
            on.change={if checked { @passing.add(check) } else { @passing.swap_remove(check) }}
          />
          "I've tested the whole of {check_name(audit, check)} on {place_name(audit, finding.place)}, and it passes"
          <small>"Otherwise the fault closes, and the check is untested there."</small>
        </label>
      }
    }
    <label>"Note (optional)" <textarea value={edit @note}></textarea></label>
  </FormDialog>
}
