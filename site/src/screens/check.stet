import ../forms/open_form { open_form }
import ../frame { Frame, Missing }
import ../parts/check_row { FaultLinks }
import ../parts/edit_buttons { EditButtons }
import ../parts/marks { VerdictBadge }
import ../parts/reasons { Reasons }
import ../rules/audit { CheckId }
import ../store
import ../wording { check_name }

view CheckScreen(number: Int) at "/checklist/{number}" in Frame {
  id = CheckId(number)

  if store.audit.checks.has(id) { <Details id={id}/> } else { <Missing what="check"/> }
}

view Details(id: CheckId) {
  audit = store.audit
  check = audit.checks.get(id) else return
  unplaced = store.open_faults.filter(it => {
    audit.findings[it].checks.has(id)
      and not audit.pages.any((page, _) => audit.reaches_today(it, page, id))
  })

  <title>"{check_name(audit, id)} · Findings Book"</title>
  <header>
    <hgroup>
      <p class="crumb"><a href="/checklist">"Checklist"</a></p>
      <h1>"{check_name(audit, id)} " <VerdictBadge verdict={audit.check_verdict(id)}/></h1>
    </hgroup>
    <EditButtons
      name={check.code}
      removal={:check(id)}
      list="/checklist"
      on.open_form={open_form(:check(id, check))}
    />
  </header>
  if not unplaced.is_empty() {
    <div class="alert warning">
      <div class="reasons">
        <span>
          "On no page of the sample for this check, but failing it until retested or withdrawn:"
        </span>
        <FaultLinks faults={unplaced}/>
      </div>
    </div>
  }
  if audit.pages.is_empty() {
    <div class="empty"><p>"There are no pages to test yet."</p></div>
  }
  <ul class="list" aria-label="Verdict on each page">
    for page_id, page in audit.pages key page_id {
      <li>
        <div>
          <a href="/pages/{page_id}">{page.name}</a>
          " "
          <div class="reasons"><Reasons page={page_id} check={id}/></div>
        </div>
        " "
        <VerdictBadge verdict={audit.verdict(page_id, id)}/>
      </li>
    }
  </ul>
}
