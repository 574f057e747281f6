// The open faults, and beside them the spread of the one that's chosen.
import ../rules/finding { FindingId }
import ../store
import ../wording { check_names, finding_code, shown_reach_phrase }
import ./spread_diagram { SpreadDiagram }

pub view FaultExplorer() {
  var picked: FindingId? = none
  live shown = if @picked is some(id) and store.open_faults.has(id) {
    id
  } else {
    store.open_faults.first()
  }

  audit = store.audit

  <div class="explorer">
    <ul aria-label="Open faults, worst first">
      for id in store.open_faults key id {
        fault = audit.findings[id].fault
        <li>
          <button class="plain" aria-pressed={@shown == id} on.click={@picked = id}>
            <span>{fault.title}</span>
            " "
            <small>
              "{finding_code(id)} · {fault.severity.label} · {shown_reach_phrase(audit, id)}"
            </small>
          </button>
        </li>
      }
    </ul>
    if @shown is some(id) {
      finding = audit.findings[id]
      <div class="chosen stack">
        <hgroup>
          <h3><a href="/findings/{id}">{finding.fault.title}</a></h3>
          <p>"Fails {check_names(audit, finding.checks)}"</p>
        </hgroup>
        <SpreadDiagram id={id} key={id}/>
      </div>
    }
  </div>
}
