import ../frame { Frame }
import ../parts/retest_visits { RetestVisits }
import ../store

view Retest() at "/retest" in Frame {
  <title>"Retest · Findings Book"</title>
  <header>
    <hgroup>
      <h1>"Retest"</h1>
      <p>"A claimed fix is still a failure until you've seen it for yourself."</p>
    </hgroup>
  </header>
  <h2 class="sr-only">"The plan"</h2>
  <RetestVisits has_buttons/>
  if store.book.claims.is_empty() {
    <p>
      "When the client reports a fix, open its "
      <a href="/findings">"finding"</a>
      " and record the claim."
    </p>
  }
}
