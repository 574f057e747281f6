import icons { Icon }
import locale
import router
import ../forms/open_form { open_form }
import ../frame { Frame, Missing }
import ../parts/marks { SeverityMark, StatusBadge }
import ../parts/spread_diagram { SpreadDiagram }
import ../rules/finding { Entry, FindingId }
import ../rules/topic { Topic }
import ../store
import ../wording {
  also_reported, check_heading, check_name, finding_code, place_name, retest_place,
  shown_reach_phrase,
}

view FindingScreen(number: Int) at "/findings/{number}" in Frame {
  live found = store.audit.finding_numbered(FindingId(number))

  task follow_merge {
    restart on @found, number

    if @found is some(id) and id != FindingId(number) { router.replace("/findings/{id}") }
  }

  if @found is some(id) { <Details id={id} key={id}/> } else { <Missing what="finding"/> }
}

pub action withdraw(id: FindingId) {
  skip if running

  detail = "This is for a finding that was logged by mistake, and erases its history. If the fault has been fixed, record a retest instead."
  question = "Withdraw {finding_code(id)}?"
  about = Topic.findings(Set.of([id]), :overruled)
  if not await store.confirm(about, question, detail, "Withdraw it") { return }

  if store.attempt("withdraw a finding", book => book.withdraw_finding(id)) {
    router.replace("/findings")
  }
}

view Details(id: FindingId) {
  audit = store.audit
  finding = audit.findings.get(id) else return

  <title>"{finding_code(id)} {finding.fault.title} · Findings Book"</title>
  <header>
    <hgroup>
      <p class="crumb"><a href="/findings">"Findings"</a>" / {finding_code(id)}"</p>
      <h1>{finding.fault.title}</h1>
      if finding.is_merged() { <p>{also_reported(finding)}</p> }
    </hgroup>
    <div class="row">
      <button class="ghost" on.click={open_form(:finding(id, finding))}>
        <Icon name={icons.pencil}/>"Edit"
      </button>
      <button class="ghost" on.click={withdraw(id)}><Icon name={icons.trash_2}/>"Withdraw"</button>
      match store.book.status(id) {
        :open => <button on.click={open_form(:new_claim(id))}>"Record a claimed fix"</button>
        :claimed => <button on.click={store.attempt("drop a claim", book => book.drop_claim(id))}>
          "Drop the claim"
        </button>
        :fixed => {}
      }
      <button class="primary" on.click={open_form(:retest(id, none))}>"Record a retest"</button>
    </div>
  </header>
  <dl class="facts">
    <div><dt>"Status"</dt><dd><StatusBadge status={store.book.status(id)}/></dd></div>
    <div><dt>"Severity"</dt><dd><SeverityMark severity={finding.fault.severity}/></dd></div>
    <div>
      <dt>{check_heading(finding.checks)}</dt>
      for check in audit.in_order(finding.checks) {
        <dd><a href="/checklist/{check}">{check_name(audit, check)}</a></dd>
      }
    </div>
    <div><dt>"Found in"</dt><dd>{place_name(audit, finding.place)}</dd></div>
    <div><dt>"Reach"</dt><dd>{shown_reach_phrase(audit, id)}</dd></div>
  </dl>
  if not finding.fault.detail.is_empty() { <p class="prose">{finding.fault.detail}</p> }
  <section>
    <h2>
      if finding.is_open() { "Where it reaches" } else { "Where it was" }
    </h2>
    <SpreadDiagram id={id}/>
  </section>
  <section>
    <h2>"Claims and retests"</h2>
    <ol class="history">
      for at, entry in store.book.history(id) key at {
        <HistoryEntry entry={entry} shows_number={finding.is_merged()}/>
      }
    </ol>
    <p class="muted">
      match store.book.status(id) {
        :open => "When the client says that it's fixed, record the claim, and it joins the retest plan."
        :claimed => "A claim changes no verdict. This stays a failure until you record a retest."
        :fixed => "If it comes back, record another retest."
      }
    </p>
  </section>
}

view HistoryEntry(entry: Entry, shows_number: Bool) {
  is_fixed: Bool? = if entry.event is :retested(retest) { retest.is_fixed } else { none }

  <li class.fixed={is_fixed == true} class.failing={is_fixed == false}>
    <span class="day">
      {locale.date(entry.day())}
      if shows_number { " · {finding_code(entry.number)}" }
    </span>
    " "
    <div>
      match entry.event {
        :claimed(statement) => {
          <strong>"The client claimed a fix."</strong>" {statement.note}"
        }
        :retested(retest) => {
          <strong>
            "Retested {retest_place(retest)}: {if retest.is_fixed { "fixed" } else { "still failing" }}."
          </strong>
          " {retest.note}"
        }
      }
    </div>
  </li>
}
