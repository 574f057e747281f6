import ./audit { Audit }

fn read(text: Str) -> List<Text> {
  read_checks(text, []).checks.map(it => "{it.code}|{it.title}")
}

expect read("1.4.3 Contrast\r\n\n  KB-2: Tab order \n") == ["1.4.3|Contrast", "KB-2|Tab order"]
expect read("Forms\tEvery field has a label\tAA") == ["Forms|Every field has a label AA"]

expect read("200% zoom works\n1. Captions\nSkip link")
  == ["2|200% zoom works", "1|Captions", "3|Skip link"]

test "what's in the checklist already is left out, and so is a line that's there twice" {
  pasted =
    read_checks("2.1.1 Keys\nkeyboard\nZoom\nzoom", [Check { code: "2.1.1", title: "Keyboard" }])
  expect pasted.checks == [Check { code: "1", title: "Zoom" }]
  expect pasted.repeats == ["2.1.1 Keys", "keyboard", "zoom"]
}

test "a check that's in the book with a no-break space is still known when it's pasted again" {
  existing = Check { code: "Part\u{a0}A", title: "Resize\u{a0}text" }
  pasted = read_checks("Resize\u{a0}text\nPart\u{a0}A\tZoom", [existing])
  expect pasted.checks == [] and pasted.repeats == ["Resize text", "Part A Zoom"]
}

test "an audit accepts whatever is read" (lines: List<Text>) {
  var audit = Audit()
  for check in read_checks(lines.join("\n"), []).checks { _ = audit.save_check(none, check) }
}

type Choice = Int where 0 <= it <= 3

// In each list, the middle two are the same to a person. The book has the last.
const codes: List<Text> = ["1", "H1", "h1", "2.1.1"]
const titles: List<Text> = ["Captions", "Zoom", "ZOOM", "Keyboard"]

test "a paste is taken exactly when none of its checks would be lost" (
  chosen: List<(Choice?, Choice)>,
) {
  existing = Check { code: "2.1.1", title: "Keyboard" }
  lines = chosen.map(((code, title)) => (code.map(at => copy codes[at]), copy titles[title]))
  text = lines.map(((code, title)) => "{code else ""} {title}").join("\n")
  pasted = read_checks(text, [existing])
  clashing = lines.filter(
    ((code, title)) => code is some(given) and given != existing.code and lines.any(other => {
      other.0?.lower_ascii() == given.lower_ascii() and other.1.lower_ascii() != title.lower_ascii()
    })
  )

  expect pasted.clashes == clashing.map(((code, title)) => "{code else ""} {title}")
  if not clashing.is_empty() {
    expect pasted.checks == []
    return
  }

  expect pasted.checks.size + pasted.repeats.size == lines.size
  for (code, title) in lines {
    expect code == existing.code or (pasted.checks + [existing]).any(check => {
      is_same_name(check.title, title) and is_same_name(check.code, code else check.code)
    })
  }
}

type Indent = Int where 0 <= it <= 2
type Bullet = Int where 0 <= it <= 6

const bullets: List<Text> = ["•", "◦", "▪", "·", "–", "-", "*"]
const blanks: List<Text> = [" ", "\t", "\u{a0}", " \t"]

// A line as a document dresses it. With no title, it's an empty item of a list.
data Item {
  indent: Indent,
  marks: List<(Bullet, Choice)>,
  code: (Choice, Choice)?,  // A reference, and the blank after it.
  title: Choice?,
}

fn Item.plain(self) -> Text {
  title = @title else return ""
  if @code is some((code, _)) { "{codes[code]} {titles[title]} too" } else { "{titles[title]} too" }
}

fn Item.dressed(self) -> Text {
  start =
    "\t".repeat(@indent) + @marks.map(((mark, blank)) => bullets[mark] + blanks[blank]).join("")
  title = @title else return start
  code = @code.map(((code, blank)) => codes[code] + blanks[blank]) else ""
  "{start}{code}{titles[title]}\u{a0}too"
}

test "a list gives the same checks however it's bulleted, indented and spaced" (items: List<Item>) {
  existing = Check { code: "2.1.1", title: "Keyboard too" }
  expect read_checks(items.map(item => item.dressed()).join("\n"), [existing])
    == read_checks(items.map(item => item.plain()).join("\n"), [existing])
}

// A mark is a bullet only at the start of a line, and with a blank after it.
expect read("*Required is explained\n-1 Tabindex\nZoom - 200% • 400%")
  == ["1|*Required is explained", "-1|Tabindex", "2|Zoom - 200% • 400%"]
