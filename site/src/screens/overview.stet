import icons { Icon }
import uploads
import ../book_files { save_to_file }
import ../forms/open_form { open_form }
import ../frame { Frame }
import ../parts/fault_explorer { FaultExplorer }
import ../parts/marks { VerdictBadge }
import ../parts/summary { Summary }
import ../parts/verdict_grid { VerdictGrid }
import ../rules/verdict { Verdict }
import ../store

view Overview() at "/" in Frame {
  cover = store.book.cover

  <title>"Overview · Findings Book"</title>
  <header>
    <hgroup><h1>{cover.title}</h1><p>{cover.byline()}</p></hgroup>
    <div class="row">
      <button class="ghost" on.click={open_form(:cover)}>
        <Icon name={icons.pencil}/>"Details"
      </button>
      <button class="ghost" on.click={save_to_file()}>
        <Icon name={icons.download}/>"Save to a file"
      </button>
      <uploads.FileButton
        class="ghost"
        accept=".json,application/json"
        multiple={false}
        on.files={for file in value { book_files.open_file(file) }}
      >
        <Icon name={icons.folder_open}/>"Open a file"
      </uploads.FileButton>
      <button class.primary={cover.is_example} on.click={open_form(:new_audit)}>
        "Start a new audit"
      </button>
    </div>
  </header>
  if cover.is_example {
    <p class="alert primary example">
      "This is an example to play with. Record a fault once, and the book works out every page and journey that it fails."
    </p>
  }
  if store.audit.results.is_empty() and store.audit.findings.is_empty() {
    <FirstSteps/>
  } else {
    <Summary/>
  }
  if not store.open_faults.is_empty() {
    <section>
      <h2>"Each fault once, and everywhere it reaches"</h2>
      <FaultExplorer/>
    </section>
  }
  if not store.checklist.is_empty() and not store.audit.pages.is_empty() {
    <section>
      <div class="row spaced">
        <h2>"Every check on every page"</h2>
        <div class="row" aria-hidden="true">
          for verdict in Verdict.all { <VerdictBadge verdict={verdict}/> }
        </div>
      </div>
      <VerdictGrid/>
    </section>
  }
}

view FirstSteps() {
  audit = store.audit

  <ol class="first-steps">
    <FirstStep href="/checklist" title="Enter your checklist" count={audit.checks.size}>
      "Paste your own, or start from WCAG 2.2."
    </FirstStep>
    <FirstStep href="/pages" title="List the sampled pages" count={audit.pages.size}>
      "Name the components on each as you go."
    </FirstStep>
    <FirstStep href="/components" title="Nest the components" count={audit.components.size}>
      "A search form may hold a date picker."
    </FirstStep>
    <FirstStep href="/journeys" title="Trace the journeys" count={audit.journeys.size}>
      "Such as checkout, from page to page."
    </FirstStep>
  </ol>
  <p class="muted">
    "Then open a page or a component, and record what you find. To see a finished book first, "
    <button class="link" on.click={book_files.open_example()}>"open the example"</button>"."
  </p>
}

view FirstStep(href: Href, title: Str, count: Int, children: view()) {
  <li class="card">
    <a href={href}>{title}</a>
    " "
    <span class="muted">children()</span>
    " "
    <span class="badge" class.success={count > 0}>
      if count > 0 { "{count} so far" } else { "None yet" }
    </span>
  </li>
}
