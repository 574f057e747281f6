import unicode

pub type Name = Text where not it.is_empty(), "can't be blank"

// Returns none if nothing but white space was typed.
pub fn read_name(typed: Str) -> Name? { Name.of(unicode.trim(typed)) }

// Whether a person would take these for the same name.
pub fn is_same_name(a: Str, b: Str) -> Bool { unicode.name_key(a) == unicode.name_key(b) }

expect read_name(" Header\n") == "Header"
expect read_name(" \u{a0}") is none
expect is_same_name("Date picker", "date Picker")
