import widgets/toasts
import ../rules/audit { Audit, CheckId }
import ../rules/finding { Fault, Finding, FindingId, Place, Severity }
import ../rules/name { read_name }
import ../rules/refusal { Refusal }
import ../store
import ../wording {
  check_name, finding_and_place, finding_code, finding_places, shown_reach_phrase,
}
import ./form_dialog { FormDialog }
import ./form_state { form_state }
import ./place_fields { PlaceFields, Whereabouts, needs_place }
import ./set_picker { Picks, SetPicker }

// A fault as it's being typed, when its title may still be blank.
data Wording { title: Text = "", severity: Severity = :serious, detail: Text = "" }

fn Wording.fault(self) -> Fault? {
  Fault { title: try read_name(@title), severity: @severity, detail: @detail.trim() }
}

const needs_title = "Say what's wrong."

// `for_check` and `found_at` are what the form starts with.
pub view NewFindingForm(for_check: CheckId? = none, found_at: Place? = none, on.close) {
  var checks = Picks<CheckId> { chosen: if for_check is some(id) { Set.of([id]) } else { Set() } }
  var whereabouts = Whereabouts { component: found_at?.component_id(), page: found_at?.page_id() }
  var wording = Wording {}
  live form = form_state(:addition)

  fn save() -> Text? {
    fault = @wording.fault() else return needs_title
    if @checks.problem() is some(unpicked) { return unpicked }
    if @checks.chosen.is_empty() { return Refusal.no_checks.message }
    chosen_place = @whereabouts.place() else return needs_place
    id = store.change(
      "log a fault",
      book => book.audit.log_finding(@checks.chosen.keys(), chosen_place, fault),
    ) catch refusal {
      return refusal.message
    }

    toasts.show("Logged {finding_code(id)}, which reaches {shown_reach_phrase(store.audit, id)}.")
    on.close()
    none
  }

  <FormDialog
    form={@form}
    title="Log a fault"
    accept="Log it"
    on.save={@form.show_problem(save())}
    on.close={on.close()}
  >
    <WordingFields wording={edit @wording}>
      <CheckPicker audit={@form.audit_to_pick_from} checks={edit @checks}/>
      <PlaceFields audit={@form.audit_to_pick_from} chosen={edit @whereabouts}/>
      <AlreadyLogged checks={@checks.chosen}/>
    </WordingFields>
  </FormDialog>
}

view CheckPicker(audit: Audit, edit checks: Picks<CheckId>) {
  <SetPicker
    id="fault-checks"
    label="Checks that it fails"
    hint="Pick one or more. It's one fault, however many it fails."
    picks={edit @checks}
    offered={audit.checklist().map(id => (id, check_name(audit, id)))}
  />
}

// Only the auditor can tell that two descriptions are one fault, so she's shown what's there.
view AlreadyLogged(checks: Set<CheckId>) {
  audit = store.audit
  open = store.open_faults.filter(id => audit.findings[id].checks.has_any(checks))

  if open.is_empty() { return }
  <div class="already">
    <p>
      "Already open for {if checks.size == 1 { "this check" } else { "these checks" }}, and not to be logged again:"
    </p>
    <ul>
      for id in open { <li>{finding_and_place(audit, id)}</li> }
    </ul>
  </div>
}

pub view EditFindingForm(id: FindingId, saved: Finding, on.close) {
  var wording = Wording {
    title: saved.fault.title,
    severity: saved.fault.severity,
    detail: saved.fault.detail,
  }

  var checks = Picks<CheckId> { chosen: saved.checks }
  live form = form_state(:findings(Set.of([id]), :kept))

  fn save() -> Text? {
    fault = @wording.fault() else return needs_title
    if @checks.problem() is some(unpicked) { return unpicked }
    chosen = @checks.chosen.keys()
    store.change(
      "edit a finding",
      book => book.audit.edit_finding(id, chosen, fault),
    ) catch refusal {
      if refusal is not (:makes_repeat | :makes_twin) { return refusal.message }
      duplicates = store.audit.duplicates_if_edited(id, chosen, fault)
      return "{refusal.message} See {finding_places(store.audit, duplicates)}."
    }

    on.close()
    none
  }

  <FormDialog
    form={@form}
    title="Edit {finding_code(id)}"
    accept="Save"
    on.save={@form.show_problem(save())}
    on.close={on.close()}
  >
    <WordingFields wording={edit @wording}>
      if saved.is_open() {
        <CheckPicker audit={@form.audit_to_pick_from} checks={edit @checks}/>
      } else {
        <p class="muted">{Refusal.checks_settled.message}</p>
      }
    </WordingFields>
  </FormDialog>
}

view WordingFields(edit wording: Wording, children: view()) {
  <label>"What's wrong" <input value={edit @wording.title}/></label>
  children()
  <label>
    "Severity"
    <select value={edit @wording.severity}>
      for severity in Severity.all { <option value={severity.name}>{severity.label}</option> }
    </select>
  </label>
  <label>"Details and advice (optional)" <textarea value={edit @wording.detail}></textarea></label>
}
