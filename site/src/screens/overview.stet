import ../frame { Frame }
import ../parts/summary { Summary }
import ../parts/verdict_grid { VerdictGrid }
import ../store

view Overview() at "/" in Frame {
  cover = store.book.cover

  <title>"Overview · Findings Book"</title>
  <header>
    <hgroup><h1>{cover.title}</h1><p>{cover.client}</p></hgroup>
  </header>
  <Summary/>
  <section>
    <h2>"Every check on every page"</h2>
    <VerdictGrid/>
  </section>
}
