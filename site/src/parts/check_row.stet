import ../rules/audit { CheckId }
import ../rules/finding { FindingId }
import ../store
import ../wording { finding_code }

// One line of a sheet: the check with its `reasons` under it, and then a verdict or some controls.
pub view CheckRow(check: CheckId, reasons: view(), children: view()) {
  item = store.audit.checks.get(check) else return

  <li>
    <div class="about">
      <span class="code">{item.code}</span>
      " "
      <div>{item.title}" "<div class="reasons">reasons()</div></div>
    </div>
    " "
    <div class="controls">children()</div>
  </li>
}

pub view FaultLinks(faults: [FindingId]) {
  for id in faults {
    finding = store.audit.findings.get(id) else continue
    <a class="fault-link" href="/findings/{id}">"{finding_code(id)} {finding.fault.title}"</a>
  }
}

// The list that a sheet's rows go in.
pub view Sheet(label: Str, children: view()) {
  if store.checklist.is_empty() {
    <div class="empty">
      <p>"There's nothing to test against yet."</p>
      <a class="button" href="/checklist">"Enter your checklist"</a>
    </div>
  } else {
    <ul class="sheet" aria-label={label}>children()</ul>
  }
}
