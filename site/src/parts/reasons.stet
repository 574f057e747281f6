import ../rules/audit { CheckId, PageId, Spot }
import ../store
import ./check_row { FaultLinks }

// What stands between one page and a pass for one check, with a link to each thing.
pub view Reasons(page: PageId, check: CheckId) {
  audit = store.audit
  is_own_untested = audit.own_verdict(:page(page), check) == :untested
  untested = audit.components_on(page).filter(component => {
    audit.spot_verdict(Spot { page, component, check }) == :untested
  })

  <FaultLinks faults={audit.faults_on(page, check)}/>
  if is_own_untested or not untested.is_empty() {
    <span>
      "Untested: "
      if is_own_untested { <a href="/pages/{page}?part=own">"Own content"</a> }
      for at, component in untested key component {
        if at > 0 or is_own_untested { ", " }
        <a href="/pages/{page}?part={component}">{audit.components[component].name}</a>
      }
    </span>
  }
}
