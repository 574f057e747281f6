// Why a change wasn't made, in words for the auditor.
pub table Refusal | message: Str {
  gone            | "Something that this refers to has been removed, perhaps in another tab."
  name_taken      | "That name is already in use."
  code_taken      | "Another check already has that reference."
  holds_itself    | "A component can't hold itself, or anything that it's inside."
  in_journey      | "This page is a step in a journey. Take it out of the journey first."
}
