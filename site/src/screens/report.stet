// Everything that the client needs, as one document that prints.
import browser
import icons { Icon }
import locale
import ../frame { Frame }
import ../parts/marks { SeverityMark, StatusBadge, VerdictBadge }
import ../parts/journey_steps { JourneySteps }
import ../parts/retest_visits { RetestVisits }
import ../parts/summary { Summary }
import ../rules/finding { FindingId, Place }
import ../rules/gaps { Gap, gaps }
import ../spreadsheet { findings_csv }
import ../store
import ../wording {
  also_reported, check_heading, check_name, check_names, finding_code, journey_names, page_names,
  place_name, retest_place, shown_page_names, spot_name,
}

view Report() at "/report" in Frame {
  var day = store.today()

  cover = store.book.cover

  <title>"Report: {cover.title}"</title>
  <header>
    <hgroup>
      <p class="crumb">"Accessibility report · {locale.date(@day, :long)}"</p>
      <h1>{cover.title}</h1>
      <p>{cover.byline()}</p>
    </hgroup>
    <div class="row screen-only">
      <button on.click={Files.download(File([findings_csv(store.book)], "findings.csv"))}>
        <Icon name={icons.sheet}/>"Findings as CSV"
      </button>
      <button class="primary" on.click={Window.print()}><Icon name={icons.printer}/>"Print"</button>
    </div>
  </header>
  <Summary/>
  <section id="failures">
    <h2>"Failures"</h2>
    <p class="muted">
      if store.open_faults.is_empty() {
        "No fault is open. That says nothing about what's untested."
      } else {
        "Worst first. Each fault is counted once, and a claimed fix stays here until it's retested."
      }
    </p>
    for id in store.open_faults { <Failure id={id}/> }
  </section>
  <section id="untested"><h2>"Untested areas"</h2><Untested/></section>
  <section id="retest"><h2>"Proposed retest"</h2><RetestVisits/></section>
  if not store.audit.journeys.is_empty() {
    <section id="journeys">
      <h2>"Journeys"</h2>
      for id, journey in store.audit.journeys key id {
        <article class="entry">
          <h3>"{journey.name} " <VerdictBadge verdict={store.audit.journey_verdict(journey)}/></h3>
          <JourneySteps journey={journey}/>
        </article>
      }
    </section>
  }
  <Verdicts/>
  <Exceptions/>
  <Fixed/>
}

view Failure(id: FindingId) {
  audit = store.audit
  finding = audit.findings.get(id) else return
  pages = shown_page_names(audit, id)
  journeys = journey_names(audit, audit.shown_journeys(id))

  <article class="entry">
    <div class="row spaced">
      <h3>
        <a href="/findings/{id}">
          <span class="code">{finding_code(id)}</span>" {finding.fault.title}"
        </a>
      </h3>
      <div class="row">
        <SeverityMark severity={finding.fault.severity}/>
        <StatusBadge status={store.book.status(id)}/>
      </div>
    </div>
    if finding.is_merged() { <p class="muted">{also_reported(finding)}</p> }
    if not finding.fault.detail.is_empty() { <p class="prose">{finding.fault.detail}</p> }
    <dl>
      <dt>{check_heading(finding.checks)}</dt><dd>{check_names(audit, finding.checks)}</dd>
      <dt>"Found in"</dt><dd>{place_name(audit, finding.place)}</dd>
      <dt>{pages.size.with_noun("page", "pages")}</dt>
      <dd>
        if pages.is_empty() { "It's on no page of the sample." } else { {pages.join(", ")} }
      </dd>
      if not journeys.is_empty() {
        <dt>{journeys.size.with_noun("journey", "journeys")}</dt><dd>{journeys.join(", ")}</dd>
      }
    </dl>
  </article>
}

view Untested() {
  live found = gaps(store.audit)

  <p class="muted">
    if store.audit.pages.is_empty() or store.audit.checks.is_empty() {
      "Everything is untested, until the audit has both pages and checks."
    } else if @found.is_empty() {
      "None. Every check has been made on every part of every page."
    } else {
      "These aren't failures, and they aren't passes. Nothing is known about them yet."
    }
  </p>
  for gap in @found { <GapEntry gap={gap}/> }
}

view GapEntry(gap: Gap) {
  audit = store.audit
  pages = page_names(audit, gap.pages(audit))

  <article class="entry">
    <h3><a href={worksheet_for(gap.place)}>{place_name(audit, gap.place)}</a></h3>
    <dl>
      <dt>{gap.checks.size.with_noun("check", "checks")}</dt>
      <dd>
        if gap.checks.size == audit.checks.size {
          "The whole checklist"
        } else {
          {gap.checks.map(check => check_name(audit, check)).join("; ")}
        }
      </dd>
      if gap.place is :shared(_) {
        <dt>{pages.size.with_noun("page", "pages")}</dt><dd>{pages.join(", ")}</dd>
      }
    </dl>
  </article>
}

fn worksheet_for(place: Place) -> Href {
  match place {
    :page(page) => "/pages/{page}?part=own"
    :shared(component) => "/components/{component}"
    :local(page, component) => "/pages/{page}?part={component}"
  }
}

view Verdicts() {
  audit = store.audit

  if audit.checks.is_empty() or audit.pages.is_empty() { return }
  <section id="checks">
    <h2>"The verdict on each check"</h2>
    <ul class="verdicts">
      for id in store.checklist {
        <li>
          <span>{check_name(audit, id)}</span>" "<VerdictBadge verdict={audit.check_verdict(id)}/>
        </li>
      }
    </ul>
  </section>
  <section id="sample">
    <h2>"The pages in the sample"</h2>
    <ul class="verdicts">
      for id, page in audit.pages key id {
        <li>
          <span>"{page.name} "<small class="muted">{page.address}</small></span>" "
          <VerdictBadge verdict={audit.page_verdict(id)}/>
        </li>
      }
    </ul>
  </section>
}

view Exceptions() {
  audit = store.audit

  if audit.exceptions.is_empty() { return }
  <section id="exceptions">
    <h2>"Exceptions"</h2>
    <ul class="list">
      for spot, exception in audit.exceptions key spot {
        <li>
          <div>
            "{spot_name(audit, spot)} "
            <small>{exception.reason}</small>
          </div>
          " "
          <VerdictBadge verdict={audit.spot_verdict(spot)}/>
        </li>
      }
    </ul>
  </section>
}

view Fixed() {
  fixed = store.audit.findings.filter((_, finding) => not finding.is_open())

  if fixed.is_empty() { return }
  <section id="fixed">
    <h2>"Fixed, and confirmed by a retest"</h2>
    <ul class="list">
      for id, finding in fixed key id {
        retest = finding.retests.last() else continue
        <li>
          <div>
            "{finding_code(id)} {finding.fault.title} "
            <small>"Retested {retest_place(retest)}, {locale.date(retest.day)}"</small>
            if finding.is_merged() { " " <small>{also_reported(finding)}</small> }
          </div>
        </li>
      }
    </ul>
  </section>
}
