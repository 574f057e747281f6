# Reviews

## 2027-01-09, of 68e0aeb

Two bugs, and each needs two tabs. I found no wrong verdict, count or location, and no panic.

**Tried,** in page tests and by driving Chromium:

- The client's CSV: the same file twice, an old export, another audit's numbers, merged numbers, a
  repeated heading row, mixed line ends, stray quotes, a file cut short, semicolons and Windows-1252.
- Another tab's withdrawal, merge, retest or new audit while a form or a question is open.
- Undo and Redo under the screen that shows the change, replacing the book and getting it back, Back
  and Ctrl+K in a half-written form, and 1,200 random steps.
- Retests and withdrawals beside exceptions and one-page faults, pasted checklists, a name with a
  comma, saving and opening a book with an odd title, a book cut short, two far time zones, and
  printing from dark mode.
- 150 pages, 150 components, 87 checks and 600 findings. The slowest screen, the report, took 5 seconds,
  and recording a result about one.

### Bugs

Each begins from the example, in two tabs, A and B.

**1. A form and its typing vanish when another tab takes away what it's about.**

- Input: in A, open F3, press Edit, and type in "Details and advice". In B, merge F2 and F3 into Icon
  button.
- Right answer: the form refuses to save, but keeps its text. README.md says that when another tab has
  changed what a form is about, "the form stays open, so that its text can be copied", and that the tab
  asks before it leaves a form that has typing in it.
- What it did: A moved to F2 at once, with no form, no question and no message. The text was gone, and
  Undo in B didn't bring it back.
- The same happens to Edit when B withdraws the finding, to a note in "Retest F3" on the Retest screen
  when B makes that merge, and to "Log a fault" on Date picker when B starts a new audit.

**2. A question goes ahead although another tab has retested its finding.**

- Input: in A, open F2 and press Withdraw. In B, retest F2 as fixed, with a note. In A, press
  "Withdraw it".
- Right answer: it's refused, with the reason. README.md says that "a form or a question doesn't go
  ahead once another tab has changed what it's about", and F2 has gone from Open to Fixed.
- What it did: F2 was withdrawn, along with the new retest and its note, and it isn't among the
  report's fixed faults. Only Undo in A brings it back.
- Also: in A, read `Finding,Status` / `F2,Fix claimed`. In B, retest F2 as "It still fails". In A,
  accept. README.md says that "accepting doesn't go ahead if another tab has changed a finding that's
  listed as changing". It went ahead, so F2's history has "The client claimed a fix" after the retest
  that had just disproved it.

### For the owner to decide

I saw each of these. They follow the tickets or README.md, but could hurt.

- **An old CSV undoes newer work.** Export, retest F1 and F8 as still failing, record a claim for F6,
  and read the untouched export. F1 and F8 get claims of today that the client never made, and F6's
  claim and note are erased. The question lists all three, but nothing says that the file is old.
- **Another client's CSV is taken for this book's.** Every book has an F1, and the Fault column is
  ignored, so `F2,Some other client's fault,Fix claimed` claims this book's F2. Undo also frees a
  number: log F9, Undo and log another, and a row about the first claims the second.
- **One row can claim a whole merged fault.** After F2 and F3 are merged, `F3,Fix claimed` alone claims
  it all, though a merge keeps a claim only if every part had one.
- **A page can pass after a retest with no tick.** Retest F5, which is for Home alone, as fixed. Nothing
  is asked, and Home passes 1.4.3 on Main menu's earlier result. Withdrawing F5 does the same. So does
  an exception's "It passes here" that's older than the fault, while the other pages become Untested.
- **Some spreadsheets' files are refused whole:** Windows-1252, one stray quote as in `5" screen`, and
  semicolons, which Excel uses in much of Europe. The last is said to have "no Finding or Status
  heading", though it has both.
- **An unquoted comma cuts a note short.** `F2,Fix claimed,Named, in release 4.3` gives the note "Named".
- **Escape discards a form's typing** without asking.
- **"Start a new audit" goes ahead after another tab's change,** even one made after "Save it now", which
  is then in neither the browser nor the file. Undo brings it back until the tab is reloaded.
- **A fault can still be counted twice:** with a doubled space in its title, on the component that holds
  the faulty one, or under the title that it had before a merge.

## 2027-01-09, of 508e398

Four small bugs, each in one tab. None loses saved work or gives a wrong verdict, and I saw no panic.
The code hasn't changed since the review above, so its two bugs are still open.

**Tried,** on the released site in Chromium, with real keys and a real mouse:

- What a fault shows after it's fixed, taking a faulty component off a page, and rewording a check.
- The pickers, by Enter, Tab, a comma, a click and a paste. Dragging a journey's steps, double clicks,
  Ctrl+Z behind a form, and Escape or Back at a question over a form.
- Sorting and searching the tables, Ctrl+K among 159 findings, and odd addresses.
- Checklists in the shapes that a document or a spreadsheet gives them, up to 1,000 lines.
- Code and lists in the exported details, control characters and emoji through a save and an export,
  and long links and a 14-step journey in the print layout.
- A client's CSV with old Mac line ends, blank lines, UTF-16 or a huge number, and books edited by hand.
- Storage that's really full, or blocked, and coming Back to a tab after another has saved.
- 100 pages, 100 components, 400 checks and 400 claimed fixes, with every result filled in. That's
  3.2 million characters, which saved, and the slowest screen took 5 seconds.

### Bugs

Each begins from the example.

**1. A fixed fault is said to have been on pages that never had it.**

- Input: retest F1 as fixed on Home. On Timetables, remove Date picker's exception for 2.1.1, which is
  no longer needed. Open F1, and export the CSV.
- Right answer: "Where it was" has the five pages that F1 failed. She had recorded that Timetables
  didn't have it. README.md's rule for locations follows today's sample, but that can't be what this
  heading means.
- What it did: "Where it was" has six pages, with Timetables as an ordinary one. So does the Pages
  column that goes to the client.
- Also: add a page today, with its usual header and footer. F8, fixed on December 7, now "was" on 13
  pages, and the CSV names the new one. Or retest F4 as fixed, and take Card payment off Payment. F4
  then reaches "0 pages", and its row has no page or journey, though its history says "Retested on
  Payment".

**2. A bulleted checklist can't be pasted, and its lines are called repeats.**

- Input: in "Add checks", paste `•⇥Images have alt text` and `•⇥Focus is visible` on two lines, where ⇥
  is a tab, as a word processor's list has.
- Right answer: two checks. The form says, "A line that doesn't begin with a reference is given a
  number", and a bullet isn't a reference.
- What it did: "Nothing was added. Give each of these lines a reference of its own". One such line by
  itself is added, with the reference "•". After that, every bulleted line is "Left out, as repeats",
  whatever it says.

**3. Searching for a merged number opens another finding.**

- Input: add findings up to F40, and merge F2 and F3 into Icon button. Press Ctrl+K, type `F3`, and
  press Enter.
- Right answer: F2. README.md says of a merged number that "opening or searching for one leads to the
  merged fault", and before the merge the same keys opened F3.
- What it did: it opened F30. "F3 is now part of F2" is last in the list, after F30 to F39.

**4. Once a save has failed, every other press of Back does nothing.**

- Input: fill the site's storage, and record a result on Date picker, so that the warning shows. Go to
  Journeys, Retest and Report, and press Back three times.
- Right answer: Date picker, as when saving works. Moving between screens loses nothing, and
  leaving.tests says that it's "never held up".
- What it did: the first press stayed on Report, with no question or message. The second went to Retest,
  and the third stayed there. It took six. The tab still asks before it loses typing or is reloaded.

### For the owner to decide

I saw each of these. They follow the tickets or README.md, or could be wanted, but could hurt.

- **A failed page can pass with no retest and no warning.** Take Card payment off Payment, and Payment
  is Passed at once, with F4 still open. Removing Passenger form does the same for Passenger details,
  and its question doesn't mention F1 or F2. Dropping an exception is asked about, but this isn't.
- **The CSV puts apostrophes inside her advice.** A list in the details goes out as `'- Press Tab` on
  each line, `@media` as `'@media`, and `margin:0;-webkit-…` as `margin:0;'-webkit-…`. That guards
  against formulas, but it breaks code that the client copies, and README.md doesn't mention it.
- **The report can have one thing as both failed and untested.** Log a 1.4.10 fault on Route map, only
  on Island guide. It's under Failures, and Untested areas still has Route map, 1.4.10 and Island guide,
  under "Nothing is known about them yet".
- **A component's screen doesn't show its one-page faults.** Main menu has "8 passed, 4 not applicable"
  and no link to F5, though the Components table counts it.
- **A check that's reworded keeps its passes.** Change 2.4.7 to "2.4.13 Focus appearance", and that's
  Passed without a test or a question.
- **A merge erases the other findings' titles.** F7 has no details, so once it's merged with F6 into Site
  footer, nothing in the book says that a page's title is "Untitled".
- **Some pasted checks are misread,** and the form shows only how many there are. "H1 is present"
  becomes the check "is present". `Focus is visible⇥AA` becomes the check "AA". A spreadsheet's cell with
  a line break becomes two checks, and "1.1.1" before a no-break space gets the reference 1.
- **Enter in a picker takes the first match, and not the exact one.** With components called Menu and
  Main menu, typing `Menu` and Enter puts Main menu on the page.
- **A book with a misspelt key opens without that data.** Change Payment's `"parts"` to `"part"` in a
  saved file, as might happen when mending one by hand. It opens, and Payment has no components and is
  Passed.
