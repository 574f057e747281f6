# Findings Book

This is a register for an accessibility auditor. You record a fault once, such as a broken date
picker, and the book works out every page and journey that it fails, what's still untested, and
which pages to retest.

You enter a checklist, the pages that you've sampled, the components on them, and journeys through
them, such as checking out. The rest depends on these words:

- A *part* is what you test. It's either a component or a page's own content.
- A *result* says that a part passed a check, or that the check doesn't apply.
- A *fault*, or *finding*, says that a part fails one or more checks. A fault in a component is
  *shared* by every page that has it, unless you log it for one page alone. A part's *own* faults
  leave out those for one page alone.
- An *exception* says that a component behaves differently on one page, for one check.
- A *claim* is the client's word that a fault is fixed.
- A *retest* is your own second look at a fault, to see whether it really is.

## Running it

It runs in the browser, with no server, and is written in Stet, whose pages are experimental.

    stet run --watch    # serves it at http://127.0.0.1:8080
    stet test           # runs the tests, some of them in Chromium
    stet prove          # proves the rules
    stet release        # writes the site to site/dist

Its host has to serve it at the top of a site, and answer every address with index.html.

## A worked example

The first visit shows a finished audit to play with. Here is a small one of your own.

1. Press **Start a new audit**, give it the title `Clinic`, and press **Start it**.
2. Under **Checklist**, press **Add checks**, type `2.1.1 Keyboard`, and press **Add them**.
3. Under **Pages**, press **Add a page**. Name it `Home`, type `Calendar` in "Components on it", and
   press **Save**. Add `Appointments` in the same way.
4. Under **Components**, open Calendar and press **Log a fault**. Type `It traps the focus`, and
   press **Log it**. The book says "Logged F1, which reaches 2 pages."
5. Under **Findings**, open the fault, whose diagram leads to Home and Appointments. Press **Record
   a claimed fix**, and then **Record the claim**. Both pages are still Failed.
6. **Retest** now says "Visit 1 page to retest 1 claimed fix, for faults on 2 pages in all." Press
   **Retest F1**, choose "It's fixed", tick that the whole check passes, and press **Record the
   retest**.
7. F1 is fixed, but both pages are Untested, since their own content has no result. Open each under
   **Pages**, choose "Own content", and press **Passed**. Both pages now pass.

You can also fill in WCAG 2.2 as the checklist, nest components, add **Journeys**, make an exception
from a page's tree, and print the **Report** or export it as CSV.

Ctrl+K searches the book, and Ctrl+Z undoes a change. The browser keeps one book, so use **Save to a
file** for backups and for other clients' audits.

## The rules

**The rules that must always hold begin in bold,** and come first under each subject. They're
proved, except where they say otherwise. Take the rest as only tested.

[Verdicts](#verdicts) · [Results](#results) · [Faults](#faults) ·
[Repeats and twins](#repeats-and-twins) · [Exceptions](#exceptions) · [Claims](#claims) ·
[Retests](#retests) · [A fixed fault's pages](#a-fixed-faults-pages) · [Merging](#merging) ·
[The client's CSV](#the-clients-csv) · [The sample](#the-sample) ·
[Pasting checks](#pasting-checks) · [Two tabs](#two-tabs) · [Saving](#saving)

### Verdicts

- **Untested never counts as passed.** A page is Passed or Not applicable for a check exactly when
  every part on it, at any depth, has a result and no open fault fails the page for that check. A
  check is Passed or Not applicable only if it's one of those on every page. Either is Passed only
  if something in it passed. Nothing passes for having no pages, checks or steps.
- **A journey passes only if every step does,** and fails if a fault is open on any step.
- **Failures and untested areas are kept apart.** Untested areas has only what's Untested. Every
  part that's Untested on a page is there, with that check and that page, even if another part has
  failed the page. A part isn't untested where a fault in it fails that check. So a component's
  check is listed only while it's Untested on one of the listed pages, and a page only while one of
  the listed checks is Untested there.
- "Not applicable" doesn't hold a page back, so a page or a journey to which no check applies is
  called passed.
- An open fault that's no longer on any page fails no page, but its check stays failed until it's
  retested or withdrawn.

### Results

- **A result comes only from recording it, or from a retest.**
- **A part has no result for a check while one of its own faults is open for it.** So withdrawing
  the fault, or taking the check off it, leaves no pass.
- Logging a fault erases only those results. A component's result stays under a fault for one page
  alone, and an exception's result stays under any fault. They count again once the fault is gone.
- A result doesn't cover what a component holds, so each part needs its own.

### Faults

- **An open shared fault has all its pages.** Its list has each page that has its component, at any
  depth, once, unless exceptions there lift all its checks. It fails those pages for each of its
  checks that isn't lifted, and for no other.
- **A fault is counted once** among the open faults, however many checks or numbers it has.
- **Only withdrawing or merging takes a fault out of the book, and a fixed fault's checks can't
  change.**
- A fault has one number, claim and status, and its checks are shown in checklist order. If only
  some of them reach a page, the finding, the report and the CSV say which.
- Editing an open fault can change its checks, leaving at least one. Adding one is like logging the
  fault for it, and taking one off is like withdrawing it for that check. Withdrawing is for
  mistakes.
- A fault for one page alone stays on that page until it's retested or withdrawn, even if its
  component leaves.

### Repeats and twins

A *repeat* has the same title and place as another finding, and shares a check with it. *Twins* have
the same title and component and share a check, and are both open, one for every page and one for a
single page. The code calls either a *duplicate*.

- **No change makes one fault a repeat of another.** Nor does logging, editing, merging or reopening
  make two faults with the same title and part fail one page for one check.
- So any of those four is refused if it would make a repeat or a twin. The last three name the other
  finding.
- Only you can tell that two descriptions are one fault, so logging one shows what's open for its
  checks.

### Exceptions

- **An exception comes only from making it.** It stays until it's replaced or removed, its check is
  removed, or its component leaves the page. A merge or a change of checks can alter only whether it
  names the faults concerned.
- **It covers one check of one component on one page.** Its result takes the place of the
  component's, and it lifts only the shared faults that it names. No earlier exception covers a new
  fault, or a check that's added to one.
- Taking a check off a fault also takes the fault's name out of the exceptions for that check.
- An exception that "needs a test of its own" is Failed while an open fault reaches its component on
  that page, and otherwise Untested. A failure on just one page is logged as a fault instead.
- Saving a page or a component, or removing a component, first lists any exceptions that it would
  drop, and asks.

### Claims

- **A claim of a fix changes no verdict,** and nor does dropping one.

### Retests

- **Only a retest closes a fault.** It's refused on a page where today's sample doesn't put the
  fault, even if the fault is fixed.
- **A shared fault is never closed on a page with an exception** for its component and any of its
  checks, while a page without one has the fault.
- **A fix passes a check only if you say so.** A retest records a pass exactly when it closes the
  last of a part's own faults for a check, and you say that the whole check passes. It touches no
  result for another check or part.
- **The retest plan has each claimed fix exactly once.** It sends you only to pages that can close
  that fault, and has no page that could be dropped, though it isn't always the shortest possible.
- One retest closes or reopens the whole fault, for all its pages and checks. Any of its pages can
  show that it still fails, or that a fixed fault is still fixed, which changes no result.
- The form asks separately about each check that could pass. One that's left unticked is then
  untested.
- The plan stays on the page that you're retesting, unless that makes it longer.

### A fixed fault's pages

- **Changing the sample never gives a fixed fault another page.** Closing a fault records just the
  pages that it has. Its list is those for as long as it stays fixed, less any that's removed, and
  every fixed fault in a book that's opened has such a record.
- Every screen and the CSV use that list, under the pages' present names, with the checks that
  reached each. The fault's journeys are those that now pass through them.
- The diagram's "Carried by" goes by today's sample, and says if the component is no longer on a
  page.
- A fault that's reopened follows today's sample again, and closing it again records its pages
  afresh.
- A book from an earlier version has no such record, so its fixed faults get the pages that its
  sample gives them when it's opened. Those may not be the pages that they really had.

### Merging

Under Findings, two or more open findings can become one open fault, at a place that you choose.
You're first shown the pages that will newly fail, by check, and one Undo takes it back.

- **A merge changes the verdict on a page or a journey only to Failed,** for each check and as a
  whole. It changes no check's verdict.
- **The merged fault has all their checks, the lowest number and its title, and the worst
  severity.** A claim is waiting only if each of them had one, and it's then the latest.
- **The other numbers lead to it alone, and are never given out again.**
- **A merge records no result.** Results at the new place are erased as by logging, and a place
  that's left is as it would be after a withdrawal.
- **An exception names the merged fault only if it named one of them,** is for the chosen component,
  and none of them failed that page for that check.
- A place that leaves out a page that one of them is on is refused, and the refusal names the pages.
- The fault has all their details. Its history has all their claims and retests, by date, marked
  with their original numbers. Of two waiting claims from one day, the higher number's is kept.
- Opening or searching for one of the other numbers leads to the fault. The finding, the report and
  the CSV's last column list them as "also reported as". Withdrawing the fault withdraws them too.

### The client's CSV

"Read the client's CSV", under Findings, gives each finding in a file the status in its row, in the
export's words. You're first shown what will change and which rows are left out, with the reasons.
One Undo takes it all back.

- **A file only makes and drops claims,** so it changes no verdict, and never closes or reopens a
  fault.
- **It changes only the findings that are listed for you,** and nothing if that list would now be
  different. The list has exactly the open faults whose rows agree on a status that makes or drops a
  claim, and a new claim has the first such row's note. Every row that gives a status is listed as
  left out, unless its fault is changing or has that status already.
- **The same rows twice running change nothing more,** and neither do rows that give each finding
  the status that it has.
- "Fixed" for an open fault becomes Fix claimed, and the question says so. If a claim is waiting
  already, the row is left out. So is "Open" or "Fix claimed" for a fault that's Fixed, and so is a
  row with an unknown number or status. The rest go ahead, and rows are numbered as a spreadsheet
  shows them.
- A new claim has today's date, and "Open" drops a waiting one. A blank status, or one that the
  finding already has, changes nothing, so a waiting claim keeps its date and note.
- A merged number stands for the fault that it's now in. If the rows for one fault give different
  statuses, they're all left out. A blank gives no status, but an unknown one such as "In progress"
  does differ, and "Fixed" differs from "Fix claimed".
- The first row that isn't empty has the headings. Finding and Status are needed, in any order, and
  Note is optional. Other columns are ignored, and so is a row that has nothing in those three. So
  are a byte-order mark, and the case and outer spaces of headings, numbers and statuses.
- A file is refused if it's empty, isn't CSV in UTF-8, or lacks a needed heading. So is one that has
  any of the three twice.

### The sample

- **A book stays well formed.** Nothing in the audit refers to a page, component or check that isn't
  there. No two checks share a reference, and no two pages, components or journeys a name. No
  component is listed twice in one place or is inside itself. Every journey has a step, every fault
  has a check, and every exception's component is on its page.
- **Saving or removing a page, component, check or journey changes no other one,** except that a
  removed component leaves whatever held it. A form can make several such saves, to add components
  or put one on pages, and that it makes the right ones is only tested.
- You can't remove anything that has a finding against it, or a page that's in a journey.

### Pasting checks

- A no-break space counts as a space. A leading •, ◦, ▪, ·, –, - or * is dropped if a space or a tab
  follows it.
- If a line has a tab inside it, as a spreadsheet's row does, what's before the first is the
  reference. Otherwise the first word is, if more follow, it has a digit, and it has only the
  letters A to Z, digits, dots, hyphens and colons. A dot or a colon at its end is dropped. A line
  with no reference is given the lowest free number.
- A line whose reference is already in the book is left out and listed, even if its words differ. So
  is a line that's there twice, or that has no reference and the words of another check.
- If two lines have the same new reference but different words, the whole paste is refused, and
  those lines are named.

### Two tabs

Each tab follows the other.

- **No answer erases a retest that you haven't been shown.** Withdrawing, recording a claim and
  accepting a client's CSV are refused once another tab has recorded a retest or a claim for a
  finding that they would change. An edit, a merge or a further retest keeps the other tab's retest,
  so that alone doesn't stop it. This is only tested.
- **Another tab's change never costs you your typing.** A form stays open with its text until you
  close it or leave its screen, even if it can no longer be saved. This is only tested.
- A form or a question is refused, with the reason, once another tab has changed or removed what
  it's about. An exception is also about the faults that it can name, and a client's CSV is about
  the findings that it lists as changing.
- It's refused too if that tab has changed the audit's details or a check, or renamed a page or a
  component. That's how it knows of another book, so a copy with the same details and names is taken
  for the same one.
- Starting a new audit, or opening a file or the example, is refused after any change in another
  tab, until you begin again. A change that's been undone there counts as none.

### Saving

- **A tab looks for another tab's save before it saves.** That it finds one is only tested.
- If a save fails, the tab warns, keeps its book on the screen, and stops following other tabs. If
  one of them has saved since, each change here asks before replacing that. Declining leaves what's
  stored alone, and keeps the change on the screen, so that the book can be saved to a file.
- The tab asks before it leaves a form that has typing in it, or a change that couldn't be saved.
- If the saved book can't be read, the example takes its place. Its text is offered as a download on
  every screen, though not on paper, until you discard it. If there are several, each is.
- A file is refused if it's damaged or isn't [well formed](#the-sample). So is one with a blank
  name, a result under an open fault, a claim waiting on a fixed fault, a number that two faults
  have, or a record of pages for a fault that isn't fixed. A repeat is let in, since rewording could
  once make one.
- Earlier books open with the same verdicts and numbers. But a version from before faults had
  several checks can't read a book with findings that this one has saved, and one from before a
  fixed fault's pages were recorded drops that record if it saves.

## Limits

A page can pass without your saying so:

- It can pass once its faulty component is taken off it or removed, with no retest and no warning.
- It can pass on a result that [outlasted the fault](#results).
- A check that's reworded keeps its results.

A client's CSV is taken on trust:

- An old export is taken for a new one, so it can make claims that the client didn't, and drop newer
  ones.
- Only the numbers are read, so another client's file is taken for this book's. If you undo logging
  a fault, the next fault gets its number too.
- One row, for any of its numbers, claims the whole of a merged fault.
- A file in Windows-1252, or with a stray quote, is refused. One with semicolons is said to lack its
  headings. An unquoted comma cuts a note short.

Work can still be lost:

- Escape closes a form without asking, and a browser that's killed can lose a minute of saves.
- After a failed save, agreeing to replace what another tab saved can erase a retest that you
  haven't seen.
- A merge keeps only one of the findings' titles.
- A saved file with a misspelt key may open without that data, and a page may then pass.

There are also some rough edges:

- A fault can still be counted twice if it's in other words, has a doubled space in its title, is on
  another part, or has the title that it had before a merge.
- Enter in a picker takes the first match, so `Menu` can pick Main menu. In the same way, Ctrl+K can
  put F30 ahead of a merged F3.
- Some pasted checks are misread. `H1 is present` takes H1 as its reference, words before a tab
  become a reference, and a cell with a line break becomes two checks.
- To guard against formulas, the exported CSV puts an apostrophe before text such as `@media`, even
  inside a fault's details.
- A component's screen doesn't show its faults for one page alone.
- Once a save has failed, every other press of Back does nothing.
- It's been tried only in Chromium, and not with a screen reader.

With 60 pages, 40 components, 55 checks and 150 findings, a change takes under half a second, and
the overview about a second. With 150 pages and 600 findings, the report takes about 5 seconds.

## What's proved, and what's only tested

The rules in bold are proved for every book, apart from the two under Two tabs. The compiler also
checks that only the worksheet records a result, only the exception form makes or removes an
exception, only the retest form records a retest, only Withdraw withdraws a finding, and only the
question about a client's CSV takes its statuses. The example is let off. It checks too that no
screen draws a form, so that none vanishes with a row.

The proofs stop short of these:

- They don't cover what a form passes to the rules, or what's drawn, printed or exported.
- They begin once a client's CSV has been turned into rows.
- They take as given which names count as the same, and which faults as repeats.
- Undo, opening a file, starting a new audit and a save in another tab replace the whole book, so
  the rules about changes don't cover them.
- A saved book is checked as it's opened, and the rules hold of one that's let in, except that it
  may have a fault twice. Nothing shows that its results were really recorded.
- They say nothing of a step that crashes or never ends.

The rest is only tested:

- Page tests cover the screens, the forms, Undo, saving, files and the worked example, with answers
  worked out by hand. Every form is tried against another tab's changes.
- Random histories of every kind of change, on three pages, three components and three checks, are
  compared with a plain model after each move. They test that a fair change is accepted, which
  refusal a bad one gets, what the book then says, that it reads back the same, and that its own
  export changes nothing.
- Smaller tests cover reading a CSV, a pasted checklist, and damaged or earlier books.

## For its next programmer

In site/src, rules/ has the rules and their claims, store.stet has the open book, and screens/,
parts/ and forms/ draw it. Keep rules/harms.stet, the spec functions and the model in
rules/histories/ apart from the code that they check, however alike they look. To add a form, read
forms/form_state.stet, and give the form a row in dialogs.tests.

Of Stet's parts, it uses the look, data_table, tree_view, sortable, undo, uploads, icons, dialog,
toasts, menus, tooltips, shortcuts and MultiSelect. These might have fitted, and were left:

- data_table isn't used for the overview's grid, a matrix with nothing to sort or page, for the
  worksheets, which are forms, or for the report, which has to print whole. Nor is it used to pick
  findings to merge or to list a CSV's changes, since a search or a second page could hide some.
- The overview's list of faults uses neither tabs nor panes, since it can be long and needs no
  resizing.
