// A component's results as one page has them.
import icons { Icon }
import ../forms/open_form { open_form }
import ../rules/audit { PageId, Spot }
import ../rules/finding { Place }
import ../rules/nesting { ComponentId }
import ../store
import ./check_row { CheckRow, FaultLinks, Sheet }
import ./marks { VerdictBadge }

pub view CarriedSheet(page: PageId, component: ComponentId) {
  name = store.audit.components.get(component)?.name else return

  <h2>"{name} on this page"</h2>
  <p class="muted">
    "These are carried from "
    <a href="/components/{component}">"the results for {name}"</a>
    ". If it behaves differently here, make an exception."
  </p>
  <Sheet label="Carried results">
    for check in store.checklist { <CarriedRow spot={Spot { page, component, check }}/> }
  </Sheet>
}

view CarriedRow(spot: Spot) {
  audit = store.audit
  code = audit.checks.get(spot.check)?.code else return

  <CheckRow check={spot.check}>
    view reasons() {
      <FaultLinks faults={audit.faults_at(spot)}/>
      if audit.exceptions.get(spot) is some(exception) {
        <span>"Exception: {exception.reason}"</span>
      }
    }
    <VerdictBadge verdict={audit.spot_verdict(spot)}/>
    <button
      class="ghost small"
      aria-label="Exception: {code}"
      on.click={open_form(:exception(spot, audit.exceptions.get(spot)))}
    >
      <Icon name={icons.split}/>"Exception"
    </button>
    <button
      class="ghost small"
      aria-label="Log a fault: {code}"
      on.click={open_form(:new_finding(spot.check, Place.shared(spot.component)))}
    >
      <Icon name={icons.flag}/>"Log a fault"
    </button>
  </CheckRow>
}
