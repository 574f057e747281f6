// The checklist, to be filled in for one page's own content or for one component.
import icons { Icon }
import widgets/menus
import ../forms/open_form { open_form }
import ../rules/audit { CheckId, Outcome, Subject }
import ../store
import ../wording { check_name }
import ./check_row { CheckRow, FaultLinks, Sheet }
import ./marks { VerdictBadge, VerdictIcon, tally }

pub view Worksheet(subject: Subject) {
  live verdicts = store.checklist.map(check => store.audit.own_verdict(subject, check))
  live untested =
    store.checklist.filter(check => store.audit.own_verdict(subject, check) == :untested)

  fn record_rest(outcome: Outcome) {
    store.attempt("record {@untested.size.with_noun("result", "results")}", book => {
      for check in @untested { book.audit.record(subject, check, outcome) }
    })
  }

  <div class="row sheet-head" tabindex="-1">
    <p class="muted" role="status">{tally(@verdicts)}</p>
    if not @untested.is_empty() {
      <menus.Menu class="small end">
        view label() {
          "Record the {@untested.size} untested as" <Icon name={icons.chevron_down}/>
        }
        <menus.MenuItem on.click={record_rest(:not_applicable)}>"Not applicable"</menus.MenuItem>
        <menus.MenuItem on.click={record_rest(:passed)}>"Passed"</menus.MenuItem>
      </menus.Menu>
    }
  </div>
  <Sheet label="Results">
    for check in store.checklist { <ResultRow subject={subject} check={check}/> }
  </Sheet>
}

const choices: List<(Outcome, Text)> = [
  (:untested, "Untested"), (:not_applicable, "N/A"), (:passed, "Passed"),
]

view ResultRow(subject: Subject, check: CheckId) {
  audit = store.audit

  if not audit.checks.has(check) { return }

  name = check_name(audit, check)
  verdict = audit.own_verdict(subject, check)
  faults = store.worst_first(audit, audit.own_faults(subject, check))

  <CheckRow check={check}>
    view reasons() { <FaultLinks faults={faults}/> }
    if verdict == :failed {
      <VerdictBadge verdict={verdict}/>
    } else {
      <div class="outcomes" role="radiogroup" aria-label={name}>
        for (outcome, word) in choices key outcome {
          <label data-verdict={outcome}>
            <input
              type="radio"
              name="result-{check}"
              aria-label="{word}: {audit.checks[check].code}"
              checked={verdict == outcome}
              on.change={store.attempt(
                "record a result",
                book => book.audit.record(subject, check, outcome),
              )}
            />
            <VerdictIcon verdict={outcome}/>
            {word}
          </label>
        }
      </div>
    }
    <button
      class="ghost small"
      aria-label="Log a fault: {audit.checks[check].code}"
      on.click={open_form(:new_finding(check, subject.place()))}
    >
      <Icon name={icons.flag}/>"Log a fault"
    </button>
  </CheckRow>
}
