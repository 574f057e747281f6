// Reads a checklist that's typed, or pasted from a document or a spreadsheet, with a check on each
// line.
import unicode
import ./audit { Check }
import ./name { Name, is_same_name, read_name }

// `repeats` has the lines that are left out, since the checklist has them already. `clashes` has
// those that give one new reference to different words, and if there are any, nothing else is read.
pub data Pasted { checks: List<Check> = [], repeats: List<Text> = [], clashes: List<Text> = [] }

data Line { code: Name?, title: Name }

pub fn read_checks(text: Str, existing: [Check]) -> Pasted {
  lines = text.lines().filter_map(line => read_line(line))
  clashes = lines.filter(line => {
    lines.any(other => line.clashes_with(other)) and not existing.any(check => line.repeats(check))
  })

  if not clashes.is_empty() { return Pasted { clashes: clashes.map(line => line.words()) } }
  var pasted = Pasted {}, known: List<Check> = copy existing
  for line in lines {
    if known.any(check => line.repeats(check)) {
      pasted.repeats.push(line.words())
      continue
    }

    check = Check { code: line.code else free_number(known, lines), title: line.title }
    known.push(check)
    pasted.checks.push(check)
  }

  pasted
}

fn Line.words(self) -> Text {
  if @code is some(code) { "{code} {@title}" } else { "{@title}" }
}

fn Line.clashes_with(self, other: Line) -> Bool {
  (some(code), some(rival)) = (@code, other.code) else return false
  is_same_name(code, rival) and not is_same_name(@title, other.title)
}

fn Line.repeats(self, check: Check) -> Bool {
  if @code is some(code) {
    is_same_name(code, with_plain_spaces(check.code))
  } else {
    is_same_name(@title, with_plain_spaces(check.title))
  }
}

fn with_plain_spaces(text: Str) -> Text { text.replace("\u{a0}", " ") }

fn read_line(line: Str) -> Line? {
  spaced = with_plain_spaces(line)
  text = unicode.trim(without_bullets(spaced))
  is_from_spreadsheet = text.has('\t')
  (first, rest) = text.cut(if is_from_spreadsheet { '\t' } else { ' ' })
  if rest is some(after) and (is_from_spreadsheet or is_reference(first)) {
    code = first.strip_suffix(".") else first.strip_suffix(":") else first
    return Line { code: read_name(code), title: try read_name(after.replace("\t", " ")) }
  }

  Line { code: none, title: try read_name(text) }
}

const bullet_marks: List<Text> = ["•", "◦", "▪", "·", "–", "-", "*"]

fn without_bullets(line: Str) -> Str {
  var rest = line
  while bullet_marks.first_where(it => unicode.trim(rest).starts_with(it)) is some(mark) {
    after = rest.cut_text(mark).1 else panic("the line has its mark")
    if not after.starts_with(" ") and not after.starts_with("\t") { break }
    rest = after
  }

  rest
}

// Such as "1.4.3", "KB-2" or "7.", but not "200%".
fn is_reference(word: Str) -> Bool {
  word.bytes.any(byte => byte.is_digit())
    and word.bytes.all(byte => byte is '0'..='9' | 'a'..='z' | 'A'..='Z' | '.' | '-' | ':')
}

// The lowest number that no check has, and that no line asks for.
fn free_number(known: [Check], lines: [Line]) -> Name {
  var number = 1
  while known.any(check => check.code == "{number}") or lines.any(line => line.code == "{number}") {
    number += 1
  }

  "{number}"
}
