@import "stet/look";

@palette { color: #27548a; gray: warm }

:root {
  --font-heading: "Iowan Old Style", Charter, "Bitstream Charter", "Sitka Text", Cambria, Georgia, serif;
  --font-size: 0.9375rem;
  print-color-adjust: exact;
}

:root:has(:modal) { overflow: hidden; }

h1 { font-size: 2rem; line-height: 1.15; }
:is(h1, h2, h3) .verdict { vertical-align: middle; }
h2 { font-size: 1.3rem; }
main { overflow-wrap: break-word; }
main:focus { outline: none; }

/* Anything with a verdict has these three colors to draw with. Untested is hatched, like a part of a
   map that nobody has surveyed. */
[data-verdict="failed"] {
  --verdict-ink: var(--destructive);
  --verdict-soft: var(--destructive-soft);
  --verdict-fill: var(--destructive-fill);
}

[data-verdict="untested"] {
  --verdict-ink: var(--warning);
  --verdict-soft: repeating-linear-gradient(135deg, var(--warning-soft) 0 4px, color-mix(in oklab, var(--warning-mark) 16%, var(--warning-soft)) 4px 6px);
  --verdict-fill: repeating-linear-gradient(135deg, var(--warning-mark) 0 3px, var(--warning-soft) 3px 5px);
}

[data-verdict="passed"] {
  --verdict-ink: var(--success);
  --verdict-soft: var(--success-soft);
  --verdict-fill: var(--success-mark);
}

[data-verdict="not_applicable"] {
  --verdict-ink: var(--muted-foreground);
  --verdict-soft: var(--secondary);
  --verdict-fill: var(--accent);
}

/* A check's reference, or a finding's number. */
.code { color: var(--muted-foreground); font-weight: 600; font-variant-numeric: tabular-nums; white-space: nowrap; }

.skip { position: absolute; z-index: 10; }
.skip:not(:focus) { clip-path: inset(50%); }

/* This stays in sight however far she has scrolled, and the focus stays out from under it. */
.unsaved { position: sticky; top: calc(var(--look-bars) + 0.5rem); z-index: 5; }
:root:has(.unsaved) { scroll-padding-top: 14rem; }

.stats .tally { margin-block: 0.25rem 0.4rem; }

.crumb { margin: 0 0 0.35rem; font-size: 0.875rem; }
.prose { max-width: 44rem; white-space: pre-line; }

/* A second line under a title. */
.under { display: block; color: var(--muted-foreground); font-weight: 400; }

dialog.form-dialog { width: min(36rem, 100vw - 1.5rem); max-width: none; }

/* A question can list things, one on each line. A long list scrolls under its heading. */
dialog:not(.form-dialog) p { max-height: 50dvh; overflow-y: auto; white-space: pre-line; }

/* A field for several things, with its label and its hint. */
.picker { display: grid; gap: 0.35rem; }

/* Two fields side by side, while there's room. */
.pair { display: grid; grid-template-columns: repeat(auto-fit, minmax(13rem, 1fr)); gap: 1rem; }

.with-aside { display: grid; grid-template-columns: minmax(0, 1fr) 16rem; align-items: start; gap: 2rem 2.5rem; }
.with-aside.leading { grid-template-columns: 16rem minmax(0, 1fr); }

@media (width < 72rem) {
  .with-aside, .with-aside.leading { grid-template-columns: minmax(0, 1fr); }
}

.spaced { justify-content: space-between; }

.reasons { display: grid; justify-items: start; color: var(--muted-foreground); font-size: 0.8125rem; }
.sheet { margin-top: 0.5rem; padding: 0; list-style: none; }
.sheet-head { min-height: 2rem; }

/* Eight sections don't fit across a phone, so its bar scrolls. */
@media (width < 34rem) {
  .shell > header > nav { justify-content: start; overflow-x: auto; }
  .shell > header > nav > a { flex: 1 0 auto; padding-inline: 0.45rem; }
}

@media (width >= 40rem) {
  .stats { grid-template-columns: repeat(4, minmax(0, 1fr)); }
}

@media print {
  .shell > header, .unsaved, .unreadable { display: none; }
}
