// How a verdict is shown. It always has a shape and a word, and never only a color.
import icons { Icon }
import extra/data_table { FilterOption }
import ../rules/book { Status }
import ../rules/finding { Severity }
import ../rules/verdict { Verdict }

pub const verdict_options = Verdict.all.map(it => FilterOption { value: it.name, label: it.label })

pub view VerdictIcon(verdict: Verdict) {
  match verdict {
    :failed => <Icon name={icons.x}/>
    :untested => <Icon name={icons.circle_dashed}/>
    :passed => <Icon name={icons.check}/>
    :not_applicable => <Icon name={icons.minus}/>
  }
}

pub view VerdictBadge(verdict: Verdict) {
  <span class="verdict" data-verdict={verdict}>
    <VerdictIcon verdict={verdict}/>{verdict.label}
  </span>
}

// Such as "2 failed, 9 passed".
pub fn tally(verdicts: [Verdict]) -> Text {
  present = Verdict.all.filter(verdict => verdicts.has(verdict))
  present.map(it => "{verdicts.count(other => other == it)} {it.label.lower_ascii()}").join(", ")
}

pub view TallyBar(verdicts: [Verdict]) {
  <span class="tally" role="img" aria-label={tally(verdicts)} data-tip={tally(verdicts)}>
    for verdict in Verdict.all if verdicts.has(verdict) {
      <span data-verdict={verdict} style.flex-grow="{verdicts.count(it => it == verdict)}"></span>
    }
  </span>
}

pub view StatusBadge(status: Status) {
  <span
    class="badge"
    class.danger={status == :open}
    class.primary={status == :claimed}
    class.success={status == :fixed}
  >
    {status.label}
  </span>
}

pub view SeverityMark(severity: Severity) {
  <span class="severity">
    <span class="pips" aria-hidden="true">
      for level in Severity.all.reversed() { <i class.lit={Int(level) >= Int(severity)}></i> }
    </span>
    {severity.label}
  </span>
}
