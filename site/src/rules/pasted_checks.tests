import ./audit { Audit }

fn read(text: Str) -> List<Text> {
  read_checks(text, []).checks.map(it => "{it.code}|{it.title}")
}

expect read("1.4.3 Contrast\r\n\n  KB-2: Tab order \n") == ["1.4.3|Contrast", "KB-2|Tab order"]
expect read("Forms\tEvery field has a label\tAA") == ["Forms|Every field has a label AA"]

expect read("200% zoom works\n1. Captions\nSkip link")
  == ["2|200% zoom works", "1|Captions", "3|Skip link"]

test "what's in the checklist already is left out, and so is a line that's there twice" {
  pasted =
    read_checks("2.1.1 Keys\nkeyboard\nZoom\nzoom", [Check { code: "2.1.1", title: "Keyboard" }])
  expect pasted.checks == [Check { code: "1", title: "Zoom" }]
  expect pasted.repeats == ["2.1.1 Keys", "keyboard", "zoom"]
}

test "an audit accepts whatever is read" (lines: List<Text>) {
  var audit = Audit()
  for check in read_checks(lines.join("\n"), []).checks { _ = audit.save_check(none, check) }
}

type Choice = Int where 0 <= it <= 3

// In each list, the middle two are the same to a person. The book has the last.
const codes: List<Text> = ["1", "H1", "h1", "2.1.1"]
const titles: List<Text> = ["Captions", "Zoom", "ZOOM", "Keyboard"]

test "a paste is taken exactly when none of its checks would be lost" (
  chosen: List<(Choice?, Choice)>,
) {
  existing = Check { code: "2.1.1", title: "Keyboard" }
  lines = chosen.map(((code, title)) => (code.map(at => copy codes[at]), copy titles[title]))
  text = lines.map(((code, title)) => "{code else ""} {title}").join("\n")
  pasted = read_checks(text, [existing])
  clashing = lines.filter(
    ((code, title)) => code is some(given) and given != existing.code and lines.any(other => {
      other.0?.lower_ascii() == given.lower_ascii() and other.1.lower_ascii() != title.lower_ascii()
    })
  )

  expect pasted.clashes == clashing.map(((code, title)) => "{code else ""} {title}")
  if not clashing.is_empty() {
    expect pasted.checks == []
    return
  }

  expect pasted.checks.size + pasted.repeats.size == lines.size
  for (code, title) in lines {
    expect code == existing.code or (pasted.checks + [existing]).any(check => {
      is_same_name(check.title, title) and is_same_name(check.code, code else check.code)
    })
  }
}
