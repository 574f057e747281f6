// The retest plan, for its own screen and for the report.
import locale
import ../forms/open_form { open_form }
import ../rules/finding { FindingId }
import ../rules/retest_plan { plan_retest }
import ../store
import ../wording { finding_code, place_name }

pub view RetestVisits(has_buttons: Bool = false) {
  live plan = plan_retest(store.book)
  live placed = @plan.visits.sum(visit => visit.findings.size)
  live affected = Set.of(store.book.claims.keys().flat_map(id => store.audit.pages_today(id))).size

  <div class="stack" tabindex="-1">
    if store.book.claims.is_empty() {
      <p class="muted">"No claimed fix is waiting for a retest."</p>
    } else if @placed > 0 {
      <p class="lead">
        "Visit " <strong>{@plan.visits.size.with_noun("page", "pages")}</strong>
        " to retest {@placed.with_noun("claimed fix", "claimed fixes")}, for faults on {@affected.with_noun("page", "pages")} in all."
      </p>
    }
    for at, visit in @plan.visits key visit.page {
      page = store.audit.pages[visit.page]
      <article class="card visit">
        <h3>
          <span class="order">"{at + 1}"</span>
          " "
          <a href="/pages/{visit.page}">{page.name}</a>
          " "
          <small>{page.address}</small>
        </h3>
        <ClaimList
          findings={visit.findings}
          has_buttons={has_buttons}
          on.retest={open_form(:retest(value, visit.page))}
        />
      </article>
    }
    if not @plan.unplaced.is_empty() {
      <article class="card visit">
        <h3>"On no page of the sample"</h3>
        <ClaimList
          findings={@plan.unplaced}
          has_buttons={has_buttons}
          on.retest={open_form(:retest(value, none))}
        />
      </article>
    }
  </div>
}

view ClaimList(findings: [FindingId], has_buttons: Bool, on.retest: FindingId) {
  <ul class="list">
    for id in findings {
      finding = store.audit.findings.get(id) else continue
      statement = store.book.claims.get(id) else continue
      <li>
        <div>
          <a href="/findings/{id}">"{finding_code(id)} {finding.fault.title}"</a>
          " "
          <small>
            "{place_name(store.audit, finding.place)} · claimed {locale.date(statement.day)}"
            if not statement.note.is_empty() { ": {statement.note}" }
          </small>
        </div>
        if has_buttons {
          <button on.click={on.retest(id)}>"Retest {finding_code(id)}"</button>
        }
      </li>
    }
  </ul>
}
