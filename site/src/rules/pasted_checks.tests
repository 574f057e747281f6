import ./audit { Audit }

fn read(text: Str) -> List<Text> {
  read_checks(text, []).checks.map(it => "{it.code}|{it.title}")
}

expect read("1.4.3 Contrast\r\n\n  KB-2: Tab order \n") == ["1.4.3|Contrast", "KB-2|Tab order"]
expect read("Forms\tEvery field has a label\tAA") == ["Forms|Every field has a label AA"]

expect read("200% zoom works\n1. Captions\nSkip link")
  == ["2|200% zoom works", "1|Captions", "3|Skip link"]

test "what's in the checklist already is left out, and so is a line that's there twice" {
  pasted =
    read_checks("2.1.1 Keys\nkeyboard\nZoom\nzoom", [Check { code: "2.1.1", title: "Keyboard" }])
  expect pasted.checks == [Check { code: "1", title: "Zoom" }]
  expect pasted.repeats == ["2.1.1 Keys", "keyboard", "zoom"]
}

test "an audit accepts whatever is read" (lines: List<Text>) {
  var audit = Audit()
  for check in read_checks(lines.join("\n"), []).checks { _ = audit.save_check(none, check) }
}
