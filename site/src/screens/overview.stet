import ../frame { Frame }
import ../parts/fault_explorer { FaultExplorer }
import ../parts/summary { Summary }
import ../parts/verdict_grid { VerdictGrid }
import ../store

view Overview() at "/" in Frame {
  cover = store.book.cover

  <title>"Overview · Findings Book"</title>
  <header>
    <hgroup><h1>{cover.title}</h1><p>{cover.byline()}</p></hgroup>
  </header>
  <Summary/>
  if not store.open_faults.is_empty() {
    <section>
      <h2>"Each fault once, and everywhere it reaches"</h2>
      <FaultExplorer/>
    </section>
  }
  <section>
    <h2>"Every check on every page"</h2>
    <VerdictGrid/>
  </section>
}
