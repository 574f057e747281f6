// The four things that can be said of anything in an audit, and how they add up.

pub table Verdict | label: Str {
  failed          | "Failed"
  untested        | "Untested"
  passed          | "Passed"
  not_applicable  | "Not applicable"
}

// Whether something was tested, and nothing was wrong with it.
pub fn Verdict.is_clear(self) -> Bool {
  claim result == (self == :passed or self == :not_applicable)

  self is :passed | :not_applicable
}

// The verdict on a whole, from the verdicts on its parts. A whole that has no parts is untested.
pub fn combine(parts: [Verdict]) -> Verdict {
  claim (result == :failed) == parts.has(:failed)
  claim result.is_clear() == (parts.size > 0 and every part in parts { part.is_clear() })
  claim if result.is_clear() { (result == :passed) == parts.has(:passed) }

  if parts.has(:failed) { return :failed }
  if parts.is_empty() or parts.has(:untested) { return :untested }
  if parts.has(:passed) { :passed } else { :not_applicable }
}

expect combine([]) == :untested
expect combine([:passed, :untested, :failed]) == :failed
expect combine([:passed, :untested]) == :untested
expect combine([:not_applicable, :passed]) == :passed
expect combine([:not_applicable]) == :not_applicable
