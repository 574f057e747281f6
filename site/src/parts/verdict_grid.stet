// Every check against every page.
import ../store
import ./marks { VerdictBadge, VerdictIcon }

pub view VerdictGrid() {
  audit = store.audit

  <div class="scroller" tabindex="0" role="group" aria-label="Every check on every page">
    <table class="grid">
      <thead>
        <tr>
          <th scope="col">"Check"</th>
          <th scope="col">"Verdict"</th>
          for id, page in audit.pages key id {
            <th scope="col" class="page"><a href="/pages/{id}">{page.name}</a></th>
          }
        </tr>
      </thead>
      <tbody>
        for id in store.checklist key id {
          check = audit.checks[id]
          <tr>
            <th scope="row">
              <a href="/checklist/{id}"><span class="code">{check.code}</span>" {check.title}"</a>
            </th>
            <td><VerdictBadge verdict={audit.check_verdict(id)}/></td>
            for page_id, page in audit.pages key page_id {
              verdict = audit.verdict(page_id, id)
              <td
                class="cell"
                data-verdict={verdict}
                data-tip="{page.name}, {check.code}: {verdict.label}"
              >
                <VerdictIcon verdict={verdict}/>
                <span class="sr-only">{verdict.label}</span>
              </td>
            }
          </tr>
        }
      </tbody>
    </table>
  </div>
}
