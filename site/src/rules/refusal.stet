// Why a change wasn't made, in words for the auditor.
pub table Refusal     | message: Str {
  gone                | "Something that this refers to has been removed, perhaps in another tab."
  out_of_date         | "Another tab has changed the book since you began this, so it wasn't saved. Copy anything that you want to keep, and begin again."
  name_taken          | "That name is already in use."
  code_taken          | "Another check already has that reference."
  holds_itself        | "A component can't hold itself, or anything that it's inside."
  listed_twice        | "A component is listed twice."
  no_numbers          | "This book has run out of numbers, so nothing can be added. Its file may be damaged."
  no_steps            | "Add at least one step."
  no_checks           | "Choose at least one check that it fails."
  in_journey          | "This page is a step in a journey. Take it out of the journey first."
  has_findings        | "Findings are recorded against this, so it stays until they're withdrawn."
  needs_retest        | "A finding is open here, and only a retest can close it."
  makes_repeat        | "That fault is already in the book. If it has come back, record a retest of it."
  makes_twin          | "That fault is already open for this component, on one page or on all of them. If this should take its place, withdraw that one first."
  reopens_duplicate   | "This fault is already open under another number, so reopening it would count it twice."
  already_fixed       | "A retest has already shown that this is fixed."
  checks_settled      | "A fixed fault's checks can't change."
  too_few             | "Pick two or more findings to merge."
  merges_fixed        | "A fault that's been fixed can't be merged."
  leaves_out          | "That place leaves out pages that these findings are on."
  merges_to_duplicate | "The merged fault would repeat another finding, and so be counted twice."
  not_there_today     | "A fault has to be retested on one of the pages that have it."
  differs_here        | "The component has an exception on that page for a check that this fails, so a fix there says nothing about its other pages. Retest it on a page that has no exception."
}
