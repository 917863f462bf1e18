/* The dialogs that edit an offer or a product. */
dialog.editor {
  width: min(38rem, 100vw - 1rem);
  max-width: none;
  padding-bottom: 0;
  scroll-padding-bottom: 9rem;
}
.editor form { display: grid; grid-template-columns: minmax(0, 1fr); gap: 0.8rem; max-width: none }
.editor h2 { margin: 0 }
.fields {
  display: grid;
  grid-template-columns: repeat(2, minmax(0, 1fr));
  gap: 0.7rem;
  align-items: start;
}
.fields :is(input, select) { width: 100%; min-width: 0 }
.picker { display: grid; gap: 0.35rem }
.quick-adds { --gap: 1rem; margin-top: 0.3rem }
.quick-adds button { font-size: 0.78rem }
.price-entry {
  display: grid;
  grid-template-columns: minmax(0, 2fr) auto minmax(0, 3fr) auto;
  gap: 0.5rem;
  align-items: center;
}
.ticks { display: flex; flex-flow: row wrap; gap: 0.3rem 1.1rem }
.exceptions, .exception { display: grid; grid-template-columns: minmax(0, 1fr); gap: 0.5rem }
.exception { padding: 0.3rem 0.7rem 0.7rem; border: 1px solid var(--border); border-radius: 8px }
.additions, .disagreements { display: grid; gap: 0.3rem; max-height: 35vh; overflow: auto }
.disagreement small { display: block; margin-inline-start: 1.5rem; overflow-wrap: anywhere }

/* The check and the buttons stay in sight while a long form scrolls. */
.editor-foot {
  position: sticky;
  bottom: 0;
  display: grid;
  gap: 0.5rem;
  padding-block: 0.7rem 1rem;
  border-top: 1px solid var(--border);
  background: var(--popover);
}
.check { display: grid; gap: 0.3rem; max-height: 22vh; overflow: auto }
.editor-foot .alert { display: block; margin: 0; padding: 0.45rem 0.7rem; font-size: 0.8rem }

/* The question that's asked before the record changes. A file may change thousands of prices. */
dialog.past-question { width: min(32rem, 100vw - 1rem); max-width: none }
.past-question :is(h2, p, ul) { margin: 0 }
.past-question ul { max-height: 35vh; overflow: auto; overflow-wrap: anywhere; font-weight: 600 }
.past-question .row { justify-content: end }
