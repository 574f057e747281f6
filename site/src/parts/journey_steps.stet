import ../rules/audit { Journey }
import ../store
import ../wording { finding_code }
import ./marks { VerdictIcon }

// A journey as a line of stops, each with its page's verdict and the faults that are open there.
pub view JourneySteps(journey: Journey) {
  audit = store.audit

  <ol class="steps" aria-label="Steps of {journey.name}">
    for at, step in journey.steps key at {
      page = audit.pages.get(step.page) else continue
      verdict = audit.page_verdict(step.page)
      <li data-verdict={verdict}>
        <span class="stop"><VerdictIcon verdict={verdict}/></span>
        <a href="/pages/{step.page}">{page.name}</a>
        " "
        <small>{step.action}</small>
        " "
        <small class="outcome">
          {verdict.label}
          for id in store.open_faults if audit.occurs_today(id, step.page) {
            " "
            <a href="/findings/{id}" data-tip={audit.findings[id].fault.title}>
              {finding_code(id)}
            </a>
          }
        </small>
      </li>
    }
  </ol>
}
