# Findings Book

An accessibility auditor's register. Record a fault once, on the component that has it, and the book
works out every page and journey that it fails. It runs in the browser, with no server, and is
written in Stet, whose pages are experimental.

    stet run --watch    # serves it at http://127.0.0.1:8080
    stet test           # runs the tests, some of them in Chromium
    stet prove          # proves the rules
    stet release        # writes the site to site/dist

Its host has to serve it at the top of a site, and answer every address with index.html.

## Using it

The first visit shows an example. **Start a new audit** to make your own.

1. Paste your **Checklist**, or fill in WCAG 2.2 A and AA.
2. List the sampled **Pages**, the **Components** on them and inside each other, and the **Journeys**
   through them.
3. Record results, or log faults, on each component and on each page's own content. Where a component
   behaves differently on one page, open it in that page's tree and make an exception. A fault can
   fail several checks.
4. If several findings turn out to be one fault, merge them under **Findings**.
5. When the client reports a fix, record the claim there too, or read the CSV that they return.
   **Retest** proposes the pages to visit.
6. Print the **Report**, or export the findings as CSV.

Ctrl+K searches the book, and Ctrl+Z undoes a change. The browser keeps one book, so use **Save to a
file** for backups and for other clients' audits. The tab asks before it leaves a form that has typing
in it, or a change that the browser couldn't save.

## A fault with several checks

- It has one number, claim and status, and fails each of its checks. They're shown in checklist order.
- An exception that names it lifts only that exception's check. A page is a location while any check
  reaches it, and if only some do, the finding, the report and the CSV say which.
- A retest closes or reopens the whole fault.
- Editing an open fault can change its checks, leaving at least one. Adding one is like logging the
  fault for it, and taking one off is like withdrawing it for that check. Either way, no exception for
  that check names the fault afterwards. A fixed fault's checks can't change.
- A change of checks that makes a repeat or a twin of another finding is refused, and names it.

## A fixed fault's pages

- Wherever they're shown or counted, they're those that it had when it was closed, under their present
  names, less any since removed. So are the checks that reached each. Its journeys are those that now
  pass through them. Seeing that it's still fixed changes none of this.
- Reopened, it follows today's sample again, and closing it again records its pages afresh.
- Where you may retest it goes by today's sample, even while it's fixed. So does the diagram's "Carried
  by", which says if the component is no longer on a page.
- **A book from an earlier version has no such record,** so its fixed faults get the pages that its sample
  gives them when it's opened. Those may not be the pages that they really had. An earlier version also
  drops the record if it saves the book.

## Merging

Two or more open findings become one open fault, at a place that you choose, with all their checks.
You're first shown the pages that will newly fail, by check. One Undo takes it back.

- It has the lowest number, that finding's title, the worst severity, and all their details.
- Its history has all their claims and retests, by date, marked with their original numbers. A claim is
  waiting only if each of them had one waiting. It's then the latest, and of two on one day the one
  with the higher number.
- The other numbers are never reused. Opening or searching for one leads to the merged fault, and the
  finding, the report and the CSV's last column list them as "also reported as". Withdrawing the fault
  withdraws them too.
- Results at the new place are erased as by logging. A place that's left gains no result, so a
  component or a page's own content is untested there. What lay under a fault for one page alone, or
  an exception's own result, counts again for that part, as it does after a withdrawal.
- An exception names the merged fault only if it named one of them, is for the chosen component, and
  none of them failed that page for that check. As with any fault for one page alone, no exception
  lifts one that's merged into a single page.
- A place that leaves out a page that one of them is on is refused, and so is a merge that makes a
  repeat or a twin of another finding. The refusal names the pages, or the finding.

## Reading the client's CSV

**Read the client's CSV**, under Findings, gives each finding in a file the status in its row, in the
export's words. You're first shown each finding that will change, and the rows that are left out, with
the reasons. One Undo takes it all back.

- **A client's "Fixed" is only a claim, and a file never closes or reopens a fault,** since only a
  retest can. "Fixed" for an open fault becomes Fix claimed, and the question says so. If a claim is
  waiting already, the row is left out. So is "Open" or "Fix claimed" for a fault that's Fixed.
- The first row that isn't empty has the headings. Finding and Status are needed, in any order, and
  Note is optional. Other columns are ignored, and so is a row that has nothing in those three. So are
  a byte-order mark, and the case and outer spaces of headings, numbers and statuses.
- A blank status, or one that the finding already has, changes nothing, and a waiting claim keeps its
  date and note. A new claim has today's date and the row's note. "Open" drops a waiting claim.
- A merged number stands for the fault that it's now in. If the rows for one fault give different
  statuses, they're all left out, and otherwise the first is used. A blank gives no status, but an
  unknown one such as "In progress" does differ, and "Fixed" differs from "Fix claimed".
- A row with an unknown number or status is left out, and the rest go ahead. Rows are numbered as a
  spreadsheet shows them.
- A file is refused if it's empty, isn't CSV in UTF-8, or lacks a needed heading. So is one that has
  any of the three headings twice, since either column might be the client's.
- Accepting doesn't go ahead if another tab has changed a finding that's listed as changing, recorded
  a retest or a claim for one, or made the file mean something other than what you were shown.

## Two tabs

Each tab follows the other.

- A form or a question doesn't go ahead once another tab has changed what it's about, changed the
  audit's details or a check, or renamed a page or a component. That's also how it knows of another
  book, so a copy with the same details and names is taken for the same one. An exception is also about
  the faults that it can name.
- **No answer erases a retest that you haven't been shown.** Withdrawing, recording a claim and
  accepting a client's CSV are refused once another tab has recorded a retest or a claim for a finding
  that they would change. An edit, a merge or a further retest keeps the other tab's retest, so that
  alone doesn't stop it. After a failed save, though, you can agree to replace what another tab saved.
- Starting a new audit, or opening a file or the example, is refused after any change in another tab,
  until you begin again. A change that's been undone there counts as none.
- **Another tab's change never costs you your typing.** Whatever that tab does, a form stays open with
  its text until you close it or leave its screen. Saving is refused, with the reason, if what it's
  about has changed or gone, and the text can still be copied.

## Questions that the brief left open

- **Does a result cover what a component holds?** No. Each component, and each page's own content,
  needs its own result for each check. "Not applicable" is a result, and doesn't hold a page back,
  so a page or a journey to which no check applies is called passed.
- **What does an exception cover?** One check of one component on one page, and only the faults that
  it names. It goes when the component leaves that page, so saving a page or a component, or removing
  a component, first lists the exceptions that it would drop, and asks. A failure on one page alone is
  logged as a fault for only that page, and stays there until it's retested or withdrawn, even if the
  component leaves.
- **Is an exception that "needs a test of its own" untested, or failed?** It's failed while an open
  fault reaches its component on that page, such as a shared one that it doesn't name, and then it
  isn't under Untested areas. It goes there once it names the fault, or the fault is gone.
- **Is one retest enough for a shared fault?** Yes, on a page that has it. But a page where the
  component has an exception for any of its checks can't close it, and isn't proposed, unless every
  page with the fault has one. Any of its pages can show that it still fails. Seeing that a closed fault is
  still fixed closes nothing, so that's taken on any of them too, and changes no result.
- **Does a fix pass the check?** Only if you say so. When a retest closes the last open fault of a
  component, or of a page's own content, for a check, it asks whether you've tested the whole check
  there and it passes. It asks separately for each such check. Left unticked, the fault closes and the
  check is untested there.
- **What of an open fault that's on no page any more?** It fails no page, but its check stays failed
  until it's retested or withdrawn. Withdrawing is for mistakes, and records no pass.
- **What happens to a result when a fault is logged?** A fault in a component, or in a page's own
  content, erases that result for each of its checks, so withdrawing it leaves them untested. An
  exception's result stays, and so does a component's under a fault for one page alone. Those count
  again afterwards.
- **What can be removed?** Nothing that has a finding against it, and no page that's in a journey.
- **When are two reports one fault?** Only the auditor can tell, so the form shows what's open for
  its checks. A repeat, which has the same title and place and shares any check, is refused, when
  logging or editing. So is a twin: a fault for one page while the same is open for its component
  everywhere, or the other way round.
  A retest that would reopen a fault beside such an open twin is refused too, and names the twin, which
  can be withdrawn.
- **How is a pasted line's reference told from its words?** A no-break space counts as a space. A leading
  •, ◦, ▪, ·, –, - or * is dropped if a space or a tab follows it, and the rest is read as any other line.
  If that has a tab inside it, as a spreadsheet's row does, what's before the first is the reference.
  Otherwise the first word is, if more follow, it has a digit, and it has only the letters A to Z,
  digits, dots, hyphens and colons. A dot or a colon at its end is dropped. So "H1 is present" takes H1
  as its reference, unless you put another before it. A line with none is given the lowest free number.
- **Which pasted checks are left out?** A line whose reference is already in the book is left out and
  listed, even if its words differ, so give it another reference to add it. So is a line that's there
  twice, or that has no reference and the words of another check. If two lines have the same new
  reference but different words, the whole paste is refused, and those lines are named.
- **What if a save fails?** The tab warns, keeps its book on the screen, and stops following other tabs.
  If one of them has saved since, each change here asks before replacing that. Declining leaves what's
  stored alone, and keeps the change on the screen, so that the book can be saved to a file.
- **What if the saved book can't be read?** The example takes its place. Its text is offered as a
  download on every screen, though not on paper, until you discard it. If there are several, each is.
- **Which files are refused?** One that's damaged, refers to what isn't in it, or has a result under
  an open fault. So is one with a blank or repeated name, a part listed twice, a component inside
  itself, a journey with no steps, an exception for a component that's not on its page, a claim
  waiting on a fixed fault, a fault with no check, a number that two faults have, or a record of pages
  for a fault that isn't fixed. A repeated fault is let in, since rewording could once make one.
- **Do earlier books open?** Yes, with the same verdicts and numbers. But once this version has saved a
  book that has findings, one from before faults had several checks can't read it.

## The rules, and what's proved

These rules are proved for every book, in site/src/rules. "Where the proofs stop", below, applies to
them all. A *part* is a component, or a page's own content. A component's *own* faults are those
logged for every page that has it, and not for one page alone.

- **Untested never counts as passed.** A page is Passed or Not applicable for a check exactly when
  every part on it, at any depth, has a result and no open fault fails the page for that check. An
  exception's result takes the place of its component's. A check is Passed or Not applicable only if
  it's one of those on every page. Either is Passed only if something in it passed. Nothing passes for
  having no pages, checks or steps.
- **A result comes only from recording it, or from a retest.** A retest records a pass exactly when it
  closes the last of a part's own faults for a check, and you say that the whole check passes. It
  touches no result for another check or part. While such a fault is open the part has no result for
  that check, so withdrawing the fault, or taking the check off it, leaves no pass. But a page can pass
  again without your saying so: a component's result outlasts a fault for one page alone, and an
  exception's result outlasts any fault.
- **An exception comes only from making it.** It stays until it's replaced or removed, its check is
  removed, or its component leaves the page. A merge or a change of checks can alter only whether it
  names the faults concerned.
- **Saving or removing a page, component, check or journey changes no other one,** except that a removed
  component leaves whatever held it. The page and component forms can make several such saves at
  once, to add new components or to put one on pages. That they make the right ones is only tested.
- **A journey passes only if every step does,** and fails if a fault is open on any step.
- **A fault is counted once, however many checks or numbers it has.** It's in the list of open faults
  once. A number that was merged into it leads to it alone, and is never given out again. No change makes
  one fault a repeat of another. Nor does logging, editing, merging or reopening make two faults with
  the same title and part fail one page for one check. The same fault in other words, or on another
  part, isn't caught.
- **An open shared fault has all its locations.** Its list has each page that has its component, at any
  depth, once. It leaves out only a page whose exceptions name that fault for all its checks. It fails
  those pages for each of its checks, unless that check's exception names it. It fails no other check.
  No earlier exception covers a new fault, or a check that's added to one.
- **Changing the sample never gives a fixed fault another page.** Closing a fault records just the pages
  that it has, and its list is those for as long as it stays fixed, less any that's removed. Every fixed
  fault in a book that's opened has such a record. That an earlier book's is taken from its sample, and
  that each screen and the CSV use the list and its checks, is only tested.
- **A merge changes the verdict on a page or a journey only to Failed,** for each check and as a whole.
  It changes no check's verdict. A part that the fault has left can stop failing, but its page still
  fails. The merged fault's number, title, severity, checks, other numbers and waiting claim are as
  Merging says, and so are the results and the exceptions. Its details, its history and a tie between
  claims are only tested.
- **A claim of a fix changes no verdict,** and nor does dropping one. Only a retest closes a fault, and
  only withdrawing or merging takes it out of the book. A retest on a page where today's sample doesn't
  put the fault is refused, and so is a change to a fixed fault's checks.
- **A shared fault is never closed on a page with an exception** for its component and any of its
  checks, while a page without one has it.
- **A client's rows change only the findings that are listed for you,** and nothing if that list would
  now be different. They make and drop claims, so they change no verdict, and close or reopen no fault.
  The list has exactly the open faults whose rows agree on a status that makes or drops a claim. A new
  claim has the first such row's note. Every row that gives a status is listed as left out, unless its
  fault is changing or has that status already.
- **The same rows twice running change nothing more,** and neither do rows that give each finding the
  status that it has.
- **Failures and untested areas are kept apart.** Untested areas has only what's Untested. Every part
  that's Untested on a page is there, with that check and that page, even if another part has failed
  the page. A part isn't listed for a check while one of its own faults fails it, even if you never
  finished that check. Nor is a component untested on a page where a fault for that page alone fails
  it. So its check is listed only while it's Untested on one of the listed pages, and a page only while
  one of the listed checks is Untested there. They come back when the fault is gone.
- **The retest plan** has each claimed fix exactly once, sends you only to pages that can close it,
  and has no page that could be dropped. It isn't always the shortest possible.
- **A book stays well formed.** Nothing in the audit refers to a page, component or check that isn't
  there. No two checks share a reference, and no two pages, components or journeys a name. No component
  is listed twice in one place or is inside itself. Every journey has a step, every fault has a check,
  and every exception's component is on its page.

The compiler also checks that only the worksheet records a result, only the exception form makes or
removes an exception, only the retest form records a retest, only Withdraw withdraws a finding, and
only the question about a client's CSV takes its statuses. The example is let off, since it has to be
filled in. It checks too that no screen draws a form, so that none goes with a row or a record. It's
proved that a tab looks for another tab's save before it saves, but only tested that it finds one.

**Where the proofs stop.**

- They don't cover what a form passes to the rules, or what's drawn, printed or exported.
- They begin once a client's CSV has been turned into rows. That no row is missed or misread is only
  tested, and so is that a fresh export changes nothing.
- Undo, opening a file, starting a new audit and a save in another tab replace the whole book, so the
  rules about changes don't cover them. If you undo logging a fault, the next fault gets its number.
- A saved book is checked as it's opened, and the rules hold of one that's let in, except that it may
  have a fault twice. Nothing shows that its results were really recorded.
- They say nothing of a step that crashes or never ends.

**Where work can still be lost.** A browser that's killed can lose a minute of saves. Escape closes a
form without asking.

## What's only tested

- Everything that's drawn, and the forms, Undo, saving, files, working in two tabs and the questions
  before leaving. Page tests read back the figures, the lists and the diagram's wires, and compare them
  with answers worked out by hand.
- That another tab's retest, claim or other change outlasts each form and question that reaches its
  finding, whether or not this tab has heard of it.
- That every form keeps its text and its focus while another tab empties or replaces the book.
- That the question about dropped exceptions lists just those that go, by each way off a page.
- That another tab's book is replaced only after a yes, once a save has failed, and that an unreadable
  book is offered until it's discarded. Random histories try these with full storage too.
- That a fair change to the sample, a new fault, an edit, a merge or an exception is accepted, which
  refusal a bad one gets, and that a saved book reads back the same. Random histories of every kind of
  change, on three pages, three components and three checks, compare these with a plain model after
  each move. They also compare the verdicts, the locations, a fixed fault's pages as they're shown, the
  untested areas, the retest plan, each fault's history, and the pages that a merge says will newly fail.
- That a client's CSV changes nothing until you accept, which files are refused, why a row is left out,
  and that a usable one isn't. The random histories read such files too, and end by reading their own
  export.
- That the example, as it was saved when a fault had one check, opens as the same book, and that a new
  page doesn't join a fixed fault in an earlier book.
- That the plan is the shortest there is on three pages, and stays on the page that's being retested.
- Which names count as the same, and which faults as repeats. The proofs take both as given.
- Refusing a blank name in a file, the routes in the diagram, and reading a pasted checklist.

It's been tried only in Chromium, and not with a screen reader. With 60 pages, 40 components, 55
checks and 150 findings, recording a result took under 0.2 seconds, the overview about a second,
and merging three findings about 0.3 seconds. Reading a client's CSV, accepting it and undoing that
took about 0.4 seconds in all for 150 findings, and about 2 seconds with 10,000 rows to leave out.

## Stet's parts

It uses the look, data_table, tree_view, sortable, undo, uploads, icons, dialog, toasts, menus,
tooltips, shortcuts and MultiSelect. These might have fitted, and were left:

- **data_table, for the overview's grid.** That's a matrix, with a header on each row and upright
  names over its columns, and there's nothing to sort or page. The worksheets are forms, and the
  report's lists have to print whole.
- **data_table's checkboxes, for picking the findings to merge.** They'd be on fixed faults too, and a
  search would hide those already picked, so the form has a MultiSelect.
- **data_table, for the question about a client's CSV.** It's a list to read through before saying yes,
  and a search, a filter or a second page could hide a change.
- **tabs and panes, for choosing a fault on the overview.** The list can be long and scrolls, and its
  width needs no adjusting.
