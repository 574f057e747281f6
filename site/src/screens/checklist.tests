import test_tabs { css, open_tab }
import ../example { check_address }
import ../steps { grid_row, open_row, problem }

with test_tabs

test "each check counts its faults, and its failed and untested pages apart" {
  tab = open_tab("/checklist")
  expect tab.texts(css("tbody tr:nth-child(6) td"))[..5]
    == ["2.1.1 Keyboard", "Failed", "1", "5", "1"]
  expect tab.texts(css("tbody tr:nth-child(8) td"))[..5]
    == ["2.4.7 Focus visible", "Passed", "0", "0", "0"]
  tab.click("2.1.1 Keyboard")
  expect tab.texts(css(".list li"))[6..9] == [
    "Sign in Passed",
    "My bookings Untested: Own content Untested",
    "Change booking F1 Calendar days can't be reached by keyboard Failed",
  ]
}

test "a new check takes its place in the order, and no journey passes until it's tested" {
  tab = open_tab("/checklist")
  tab.click("Add checks")
  tab.click("Add them")
  expect problem(tab) == "There's no new check to add."
  tab.type(css("textarea"), "1.4.4 Resize text\n2.1.1 Keys")
  expect tab.texts(css("dialog [role=status]"))
    == ["1 new check. Left out, as repeats: 2.1.1 Keys."]
  tab.click("Add them")
  expect grid_row(tab, "1.4.4") == "U UUUUUUUUUUUU"
  expect tab.texts(css(".grid .code"))[3..6] == ["1.4.3", "1.4.4", "1.4.10"]
  expect tab.is_visible("0 of 4")
}

test "a paste that gives one new reference to two checks is refused, and a true repeat isn't" {
  tab = open_tab("/checklist")
  tab.click("Add checks")
  tab.type(css("textarea"), "H1 is present\nH1 is unique")
  tab.click("Add them")
  expect problem(tab)
    == "Nothing was added. Give each of these lines a reference of its own: H1 is present; H1 is unique."
  expect tab.texts(css("dialog [role=status]"))
    == ["Some lines have the same new reference, but different words."]
  expect tab.count(css("tbody tr")) == 12

  tab.type(css("textarea"), "2.1.1 Keys\n5.1 Zoom\n5.1 Zoom")
  expect tab.texts(css("dialog [role=status]"))
    == ["1 new check. Left out, as repeats: 2.1.1 Keys; 5.1 Zoom."]
  tab.click("Add them")
  expect tab.texts(css("tbody tr td:first-child"))[11..] == ["4.1.2 Name, role, value", "5.1 Zoom"]
}

test "a bulleted list is pasted without its bullets, and only its true repeats are left out" {
  tab = open_tab("/checklist")
  lines = "•\tImages have alt text\n•\tFocus is visible\n- 1.4.4\u{a0}Resize text"
  tab.click("Add checks")
  tab.type(css("textarea"), lines)
  tab.click("Add them")
  expect problem(tab) == ""
  tab.click("Add checks")
  tab.type(css("textarea"), lines)
  expect tab.texts(css("dialog [role=status]")) == [
    "0 new checks. Left out, as repeats: Images have alt text; Focus is visible; 1.4.4 Resize text.",
  ]
  tab.type(css("textarea"), "•\tLinks make sense")
  tab.click("Add them")
  names = tab.texts(css("tbody .row-link"))
  expect names.size == 16
  expect [
    "1 Images have alt text",
    "2 Focus is visible",
    "1.4.4 Resize text",
    "3 Links make sense",
  ].all(name => names.has(name))
}

test "WCAG can be filled in around the checks that are there" {
  tab = open_tab("/checklist")
  tab.click("Add checks")
  tab.click("Fill in WCAG 2.2, levels A and AA")
  tab.click("Add them")
  expect tab.is_visible("Added 43 checks.")
}

test "a check can be renumbered, though not to another's reference" {
  tab = open_tab("/")
  open_row(tab, "Checklist", "2.1.1 Keyboard")
  tab.click("Edit 2.1.1")
  tab.type(css("dialog label:first-of-type input"), "1.1.1")
  tab.click("Save")
  expect problem(tab) == "Another check already has that reference."
  tab.type(css("dialog label:first-of-type input"), "0")
  tab.click("Save")
  expect grid_row(tab, "0") == "F FPFFPPPUFPFP" and tab.texts(css(".grid .code"))[0] == "0"
}

test "a check can be removed, unless it has a finding" {
  tab = open_tab("/")
  open_row(tab, "Checklist", "2.1.1 Keyboard")
  tab.click("Remove 2.1.1")
  expect tab.is_visible("Findings are recorded against this, so it stays until they're withdrawn.")
  open_row(tab, "Checklist", "1.2.2 Captions")
  tab.click("Remove 1.2.2")
  tab.click("Remove it")
  expect tab.count(css("tbody tr")) == 11
}

test "a check says why it's failed when its fault is on no page" {
  tab = open_tab("/")
  open_row(tab, "Components", "Route map")
  tab.click("Edit Route map")
  tab.click(css(".chip-remove"))
  tab.click("Save")
  expect grid_row(tab, "1.1.1") == "F PPPPPPPPPPPP"
  tab.click("1.1.1 Non-text content")
  expect tab.texts(css(".alert a")) == ["F6 The route map has no text alternative"]
}

test "a check needs a reference and some words" {
  (field, why) = each(
    (css("dialog label:first-of-type input"), "Give the check a reference."),
    ("What's checked", "Say what's checked."),
  )
  tab = open_tab(check_address("2.1.1"))
  tab.click("Edit 2.1.1")
  tab.type(field, "")
  tab.click("Save")
  expect problem(tab) == why and tab.is_disabled("Undo")
}
