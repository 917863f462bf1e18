/* The column of findings, and receipts. */
.calendar-screen {
  display: grid;
  grid-template-columns: minmax(0, 1fr) 21.5rem;
  grid-template-rows: auto 1fr;
  gap: 1rem;
  align-items: start;
}
.findings { grid-row: span 2; display: grid; gap: 0.6rem; min-width: 0; outline: none }

.verdict {
  display: flex;
  align-items: center;
  gap: 0.5rem;
  margin: 0;
  padding: 0.7rem 0.9rem;
  border-radius: 12px;
  background: #0b6b5d;
  color: white;
  font-weight: 700;
}
.verdict.losing { background: var(--loss-fill) }

.finding {
  display: grid;
  gap: 0.3rem;
  align-content: start;
  padding: 0.8rem 0.9rem;
  border: 1px solid var(--border);
  border-radius: 12px;
  background: var(--card);
  overflow-wrap: anywhere;
}
.finding :is(h3, p) { margin: 0; font-size: 0.86rem }
.finding .reach { font-size: 0.78rem; color: var(--muted-foreground) }
.finding .row { --gap: 0.3rem; margin-top: 0.3rem }
.clash h3 { color: var(--loss) }
.early h3 { color: var(--early) }
.culprit button {
  color: inherit;
  font: inherit;
  font-weight: 700;
  text-align: start;
  white-space: normal;
}
.culprit .swatch { margin-inline-end: 0.4rem }

.receipt {
  margin: 0.2rem 0 0;
  padding: 0.55rem 0.7rem 0.85rem;
  background: var(--paper);
  font: 0.72rem/1.55 ui-monospace, "Liberation Mono", monospace;
  /* The bottom edge is torn off. */
  mask: conic-gradient(from -45deg at bottom, #0000 90deg, #000 0) bottom / 10px 5px repeat-x exclude, linear-gradient(#000 0 0);
}
.receipt, .receipt > div { display: flex; justify-content: space-between; gap: 0 0.75rem }
.receipt { flex-direction: column }
.receipt :is(dt, dd) { margin: 0; font: inherit; color: inherit }
.receipt dd { white-space: nowrap }
.receipt .total {
  margin-top: 0.25rem;
  padding-top: 0.25rem;
  border-top: 1px dashed #8888;
  font-weight: 700;
}
.receipt .losing { color: var(--loss); font-weight: 700 }

@media (max-width: 1100px) {
  .calendar-screen {
    grid-template: none / repeat(auto-fill, minmax(min(20rem, 100%), 1fr));
    gap: 0.6rem;
  }
  .findings { display: contents }
  .verdict { order: -1 }
  .verdict, .calendar-screen > .panel { grid-column: 1 / -1 }
}

.findings:has(.preview) { position: sticky; top: 1rem }
.preview { gap: 0.7rem; border: 2px solid var(--primary) }
.preview h3 { color: var(--primary-text); font-size: 1rem }
.change strong { display: block }
.given-up { max-height: 25vh; margin: 0; padding-inline-start: 1.1rem; overflow: auto; font-size: 0.86rem }
.outcome {
  display: grid;
  grid-template-columns: auto 1fr;
  gap: 0.2rem 0.6rem;
  margin: 0;
  padding: 0.6rem;
  border-radius: 8px;
  background: var(--paper);
  font-size: 0.8rem;
}
.outcome dd { margin: 0 }
.outcome dd:last-child { font-weight: 700 }
.caution { color: var(--early) }

/* With no room beside the calendar, a preview floats over the foot of it. */
@media (max-width: 1100px) {
  .preview {
    position: fixed;
    z-index: 5;
    inset: auto 0.5rem 0.5rem auto;
    gap: 0.4rem;
    width: min(24rem, 100% - 1rem);
    box-shadow: 0 4px 30px #0005;
  }
  .change strong { display: inline }
  .offer-lane { scroll-margin-block: 8rem 26rem }
}
