# Findings Book

An accessibility auditor's register. Record a fault once, on the component that has it, and the book
works out every page and journey that it fails. It runs in the browser, with no server, and is
written in Stet, whose pages are experimental.

    stet run --watch    # serves it at http://127.0.0.1:8080
    stet test           # runs the tests, some of them in Chromium
    stet prove          # proves the rules
    stet release        # writes the site to site/dist

Its host has to serve it at the top of a site, and answer every address with index.html.

## Using it

The first visit shows an example. **Start a new audit** to make your own.

1. Paste your **Checklist**, or fill in WCAG 2.2 A and AA.
2. List the sampled **Pages**, the **Components** on them and inside each other, and the **Journeys**
   through them.
3. Record results, or log faults, on each component and on each page's own content. Where a component
   behaves differently on one page, open it in that page's tree and make an exception.
4. When the client reports a fix, record the claim under **Findings**. **Retest** proposes the pages
   to visit.
5. Print the **Report**, or export the findings as CSV.

Ctrl+K searches the book, and Ctrl+Z undoes a change. The browser keeps one book, so use **Save to a
file** for backups and for other clients' audits.

## Questions that the brief left open

- **Does a result cover what a component holds?** No. Each component, and each page's own content,
  needs its own result for each check. "Not applicable" is a result, and doesn't hold a page back.
- **What does an exception cover?** One check of one component on one page, and only the faults that
  it names. It goes when the component leaves that page. A failure on one page alone is logged as a
  fault for only that page.
- **Is an exception that "needs a test of its own" untested, or failed?** It's failed while an open
  fault reaches its component on that page, such as a shared one that it doesn't name, and then it
  isn't under Untested areas. It goes there once it names the fault, or the fault is closed.
- **Is one retest enough for a shared fault?** Yes, on any page that has it. Closing the last fault
  in a component, or in a page's own content, records a pass there for that check.
- **What of an open fault that's on no page any more?** It fails no page, but its check stays failed
  until it's retested or withdrawn. Withdrawing is for mistakes, and records no pass.
- **What can be removed?** Nothing that has a finding against it, and no page that's in a journey.
- **When are two reports one fault?** Only the auditor can tell, so the form shows what's open for
  the check. It refuses a repeat of the same title, check and place.

## The rules, and what's proved

The rules are in site/src/rules, which has no vars or views. These are proved there for every book,
for calls that return:

- **Untested never counts as passed.** A page is cleared for a check only if its own content and
  every component on it, at any depth, have a result, its own or an exception's, and no fault
  is open there. A check is cleared only if every page is. Nothing passes for having no pages,
  checks or steps.
- **A journey passes only if every step does,** and fails if a fault is open on any step.
- **A shared fault is counted once, with all its locations.** It fails every page that has its
  component, at any depth, unless an exception there names that very fault. It's never put on a
  page that lacks the component, and no earlier exception covers a new fault.
- **A claim of a fix changes no verdict.** Recording one leaves everything that verdicts are worked
  out from as it was. No change to an audit closes or loses a finding, apart from a retest or a
  withdrawal, and a retest on a page that doesn't have the fault is refused. Undo, and opening
  another book, replace the whole audit and are outside this rule.
- **Failures and untested areas are kept apart.** What's listed as untested has no result, and is
  never a page's or a component's own failure. A check that's untested on some page is always listed.
- **The retest plan** leaves out no claimed fix, sends you only to pages that have the fault, and
  has no page that could be dropped. It isn't always the shortest possible.
- No result, exception, finding or step refers to a page, component or check that isn't in the book.

## What's only tested

- Everything that's drawn, and the forms, Undo, saving, files and working in two tabs. Page tests read
  back the figures, the lists and the diagram's wires, and compare them with answers worked out by hand.
- Whether a cleared page or check is called passed or not applicable, the pass that a retest records,
  taking a fault off a page by an exception, and dropping that with its component. Random histories
  compare these with a plain model, apart from the word for a whole check, which has examples.
- The verdict that's shown for a single component, the pages listed under an untested area, the routes
  in the diagram, and listing each fix only once in the plan.
- Refusing a component that would hold itself, a repeated name or a repeated fault, and reading a
  pasted checklist.

It's been tried only in Chromium, and not with a screen reader. With 60 pages, 40 components, 55
checks and 150 findings, recording a result took under 0.2 seconds, and the overview about a second.

## Stet's parts

It uses the look, data_table, tree_view, sortable, undo, uploads, icons, dialog, toasts, menus,
tooltips, shortcuts and MultiSelect. These might have fitted, and were left:

- **data_table, for the overview's grid.** That's a matrix, with a header on each row and upright
  names over its columns, and there's nothing to sort or page. The worksheets are forms, and the
  report's lists have to print whole.
- **tabs and panes, for choosing a fault on the overview.** The list can be long and scrolls, and its
  width needs no adjusting.
