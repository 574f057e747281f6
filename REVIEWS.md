# Reviews

## 2027-01-09, of 68e0aeb

Two bugs, and each needs two tabs. I found no wrong verdict, count or location, and no panic.

**Tried,** in page tests and by driving Chromium:

- The client's CSV: the same file twice, an old export, another audit's numbers, merged numbers, a
  repeated heading row, mixed line ends, stray quotes, a file cut short, semicolons and Windows-1252.
- Another tab's withdrawal, merge, retest or new audit while a form or a question is open.
- Undo and Redo under the screen that shows the change, replacing the book and getting it back, Back
  and Ctrl+K in a half-written form, and 1,200 random steps.
- Retests and withdrawals beside exceptions and one-page faults, pasted checklists, a name with a
  comma, saving and opening a book with an odd title, a book cut short, two far time zones, and
  printing from dark mode.
- 150 pages, 150 components, 87 checks and 600 findings. The slowest screen, the report, took 5 seconds,
  and recording a result about one.

### Bugs

Each begins from the example, in two tabs, A and B.

**1. A form and its typing vanish when another tab takes away what it's about.**

- Input: in A, open F3, press Edit, and type in "Details and advice". In B, merge F2 and F3 into Icon
  button.
- Right answer: the form refuses to save, but keeps its text. README.md says that when another tab has
  changed what a form is about, "the form stays open, so that its text can be copied", and that the tab
  asks before it leaves a form that has typing in it.
- What it did: A moved to F2 at once, with no form, no question and no message. The text was gone, and
  Undo in B didn't bring it back.
- The same happens to Edit when B withdraws the finding, to a note in "Retest F3" on the Retest screen
  when B makes that merge, and to "Log a fault" on Date picker when B starts a new audit.

**2. A question goes ahead although another tab has retested its finding.**

- Input: in A, open F2 and press Withdraw. In B, retest F2 as fixed, with a note. In A, press
  "Withdraw it".
- Right answer: it's refused, with the reason. README.md says that "a form or a question doesn't go
  ahead once another tab has changed what it's about", and F2 has gone from Open to Fixed.
- What it did: F2 was withdrawn, along with the new retest and its note, and it isn't among the
  report's fixed faults. Only Undo in A brings it back.
- Also: in A, read `Finding,Status` / `F2,Fix claimed`. In B, retest F2 as "It still fails". In A,
  accept. README.md says that "accepting doesn't go ahead if another tab has changed a finding that's
  listed as changing". It went ahead, so F2's history has "The client claimed a fix" after the retest
  that had just disproved it.

### For the owner to decide

I saw each of these. They follow the tickets or README.md, but could hurt.

- **An old CSV undoes newer work.** Export, retest F1 and F8 as still failing, record a claim for F6,
  and read the untouched export. F1 and F8 get claims of today that the client never made, and F6's
  claim and note are erased. The question lists all three, but nothing says that the file is old.
- **Another client's CSV is taken for this book's.** Every book has an F1, and the Fault column is
  ignored, so `F2,Some other client's fault,Fix claimed` claims this book's F2. Undo also frees a
  number: log F9, Undo and log another, and a row about the first claims the second.
- **One row can claim a whole merged fault.** After F2 and F3 are merged, `F3,Fix claimed` alone claims
  it all, though a merge keeps a claim only if every part had one.
- **A page can pass after a retest with no tick.** Retest F5, which is for Home alone, as fixed. Nothing
  is asked, and Home passes 1.4.3 on Main menu's earlier result. Withdrawing F5 does the same. So does
  an exception's "It passes here" that's older than the fault, while the other pages become Untested.
- **Some spreadsheets' files are refused whole:** Windows-1252, one stray quote as in `5" screen`, and
  semicolons, which Excel uses in much of Europe. The last is said to have "no Finding or Status
  heading", though it has both.
- **An unquoted comma cuts a note short.** `F2,Fix claimed,Named, in release 4.3` gives the note "Named".
- **Escape discards a form's typing** without asking.
- **"Start a new audit" goes ahead after another tab's change,** even one made after "Save it now", which
  is then in neither the browser nor the file. Undo brings it back until the tab is reloaded.
- **A fault can still be counted twice:** with a doubled space in its title, on the component that holds
  the faulty one, or under the title that it had before a merge.
