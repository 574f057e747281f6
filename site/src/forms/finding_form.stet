import widgets/toasts
import ../rules/audit { CheckId, PageId }
import ../rules/finding { Fault, Finding, FindingId, Place, Severity }
import ../rules/name { read_name }
import ../rules/nesting { ComponentId }
import ../rules/refusal { Refusal }
import ../store
import ../wording { check_name, finding_code, finding_places, place_name, reach }
import ./form_dialog { FormDialog }
import ./set_picker { Picks, SetPicker }

// A fault as it's being typed, when its title may still be blank.
data Wording { title: Text = "", severity: Severity = :serious, detail: Text = "" }

fn Wording.fault(self) -> Fault? {
  Fault { title: try read_name(@title), severity: @severity, detail: @detail.trim() }
}

const needs_title = "Say what's wrong."

// `for_check` and `found_at` are what the form starts with.
pub view NewFindingForm(for_check: CheckId? = none, found_at: Place? = none, on.close) {
  var checks = Picks<CheckId> { chosen: if for_check is some(id) { Set.of([id]) } else { Set() } }
  var component: ComponentId? = found_at?.component_id()
  var page: PageId? = found_at?.page_id()
  var wording = Wording {}
  var problem: Text? = none
  live place = place_of(@component, @page)
  live pages = if @component is some(id) {
    store.audit.pages_with(id)
  } else {
    store.audit.pages.keys()
  }

  // Returns what's wrong with the form, if anything is.
  fn save() -> Text? {
    fault = @wording.fault() else return needs_title
    if @checks.problem() is some(unpicked) { return unpicked }
    if @checks.chosen.is_empty() { return Refusal.no_checks.message }
    chosen_place = @place else return "Choose the component or the page that has the fault."
    id = store.change(
      "log a fault",
      book => book.audit.log_finding(@checks.chosen.keys(), chosen_place, fault),
    ) catch refusal {
      return refusal.message
    }

    toasts.show("Logged {finding_code(id)}, which reaches {reach(store.audit, id)}.")
    on.close()
    none
  }

  audit = store.audit

  <FormDialog
    title="Log a fault"
    about={:addition}
    accept="Log it"
    problem={@problem}
    on.save={@problem = save()}
    on.close={on.close()}
  >
    <WordingFields wording={edit @wording}>
      <CheckPicker checks={edit @checks}/>
      <div class="pair">
        <label>
          "Component"
          <select
            value={edit @component}
            on.change={if @page is some(id) and not @pages.has(id) { @page = none }}
          >
            <option value="">"None: a page's own content"</option>
            for id in store.components { <option value="{id}">{audit.components[id].name}</option> }
          </select>
        </label>
        <label>
          "Page"
          <select value={edit @page}>
            <option value="">
              if @component is none { "Choose a page" } else { "Every page that has it" }
            </option>
            for id in @pages {
              <option value="{id}">
                "{if @component is none { "" } else { "Only " }}{audit.pages[id].name}"
              </option>
            }
          </select>
        </label>
      </div>
      <AlreadyLogged checks={@checks.chosen}/>
    </WordingFields>
  </FormDialog>
}

fn place_of(component: ComponentId?, page: PageId?) -> Place? {
  match (component, page) {
    (some(used), some(only)) => Place.local(only, used)
    (some(used), none) => Place.shared(used)
    (none, some(only)) => Place.page(only)
    (none, none) => none
  }
}

view CheckPicker(edit checks: Picks<CheckId>) {
  <SetPicker
    id="fault-checks"
    label="Checks that it fails"
    hint="Pick one or more. It's one fault, however many it fails."
    picks={edit @checks}
    offered={store.checklist.map(id => (id, check_name(store.audit, id)))}
  />
}

// Only the auditor can tell that two descriptions are one fault, so she's shown what's there.
view AlreadyLogged(checks: Set<CheckId>) {
  audit = store.audit
  open = store.open_faults.filter(id => audit.findings[id].checks.has_any(checks))

  if open.is_empty() { return }
  <div class="already">
    <p>
      "Already open for {if checks.size == 1 { "this check" } else { "these checks" }}, and not to be logged again:"
    </p>
    <ul>
      for id in open {
        finding = audit.findings[id]
        <li>"{finding_code(id)} {finding.fault.title}, in {place_name(audit, finding.place)}"</li>
      }
    </ul>
  </div>
}

pub view EditFindingForm(id: FindingId, saved: Finding, on.close) {
  var wording = Wording {
    title: saved.fault.title,
    severity: saved.fault.severity,
    detail: saved.fault.detail,
  }

  var checks = Picks<CheckId> { chosen: saved.checks }
  var was_open = saved.is_open()
  var problem: Text? = none

  fn save() -> Text? {
    fault = @wording.fault() else return needs_title
    if @checks.problem() is some(unpicked) { return unpicked }
    chosen = @checks.chosen.keys()
    store.change(
      "edit a finding",
      book => book.audit.edit_finding(id, chosen, fault),
    ) catch refusal {
      if refusal is not (:already_logged | :already_open) { return refusal.message }
      rivals = store.audit.rivals_of_edit(id, chosen, fault)
      return "{refusal.message} See {finding_places(store.audit, rivals)}."
    }

    on.close()
    none
  }

  <FormDialog
    title="Edit {finding_code(id)}"
    about={:finding(id)}
    accept="Save"
    problem={@problem}
    on.save={@problem = save()}
    on.close={on.close()}
  >
    <WordingFields wording={edit @wording}>
      if @was_open {
        <CheckPicker checks={edit @checks}/>
      } else {
        <p class="muted">{Refusal.checks_settled.message}</p>
      }
    </WordingFields>
  </FormDialog>
}

view WordingFields(edit wording: Wording, children: view()) {
  <label>"What's wrong" <input value={edit @wording.title}/></label>
  children()
  <label>
    "Severity"
    <select value={edit @wording.severity}>
      for severity in Severity.all { <option value={severity.name}>{severity.label}</option> }
    </select>
  </label>
  <label>"Details and advice (optional)" <textarea value={edit @wording.detail}></textarea></label>
}
