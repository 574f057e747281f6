// The four figures that head the overview and the report.
import ../store
import ./marks { TallyBar, tally }

pub view Summary() {
  live pages = store.audit.pages.keys().map(page => store.audit.page_verdict(page))
  live checks = store.checklist.map(check => store.audit.check_verdict(check))
  live journeys = store.audit.journeys.values().map(it => store.audit.journey_verdict(it))

  <dl class="stats">
    <div>
      <dt>"Open faults"</dt>
      <dd>"{store.open_faults.size}"</dd>
      <dd>"{store.book.claims.size} claimed fixed, not yet retested"</dd>
    </div>
    for (label, verdicts) in [("Checks", @checks), ("Pages", @pages), ("Journeys", @journeys)]
        key label {
      <div>
        <dt>"{label} passed"</dt>
        <dd>
          "{verdicts.count(it => it == :passed)} of {verdicts.count(it => it != :not_applicable)}"
        </dd>
        if not verdicts.is_empty() {
          <dd><TallyBar verdicts={verdicts}/>{tally(verdicts.filter(it => it != :passed))}</dd>
        }
      </div>
    }
  </dl>
}
