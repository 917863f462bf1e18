/* The colors, the top bar and the panels. Red is kept for losses, and amber for regular prices. */
:root {
  --font-size: 14px;
  --paper: #f4f3ee;
  --loss: #c62b2b;
  --loss-fill: #c62b2b;
  --loss-wash: #c62b2b14;
  --early: #8a5a00;
  --list-fill: #f4f5f3;
  --deal-fill: #d9efe7;
}

@media screen and (prefers-color-scheme: dark) {
  :root {
    --paper: #0e1413;
    --loss: #ff8d85;
    --loss-wash: #ff5a5022;
    --early: #f0c060;
    --list-fill: #1c2322;
    --deal-fill: #17403a;
  }
}

.kind-special_price { --kind: #4b5b73 }
.kind-percent_off { --kind: #2f62c4 }
.kind-pesos_off { --kind: #8348b5 }
.kind-multibuy { --kind: #0b7a6a }

html, body { background: var(--paper) }
main { padding: 1rem 1.25rem 3rem; max-width: 120rem; margin-inline: auto }
main > .alert { margin-bottom: 1rem }

.top {
  display: flex;
  flex-wrap: wrap;
  align-items: center;
  gap: 0.25rem 2rem;
  padding: 0.6rem 1.25rem;
  background: var(--card);
  border-bottom: 1px solid var(--border);
}
.top h1 {
  display: flex;
  align-items: center;
  gap: 0.5rem;
  margin: 0;
  font-size: 1.25rem;
  color: var(--primary-text);
}
.top h1 small { font-size: 0.8rem; font-weight: 400; color: var(--muted-foreground) }
.top [role="tablist"] { border: 0; box-shadow: none }
main > [role="tabpanel"] { margin: 0; padding: 0 }
.actions { --gap: 0.25rem; margin-inline-start: auto }

.panel {
  min-width: 0;
  background: var(--card);
  border: 1px solid var(--border);
  border-radius: 12px;
}
.narrow-screen { max-width: 62rem; margin-inline: auto }
.panel h2 { margin: 0; font-size: 1.05rem }

.toolbar { display: flex; flex-wrap: wrap; align-items: center; gap: 0.5rem; padding: 0.7rem 1rem }
.toolbar > :first-child { margin-inline-end: auto }
.toolbar select { width: auto }
.table-panel { padding-inline: 1rem }
.table-panel .toolbar { padding-inline: 0 }
.table-panel table { font-size: 0.8rem }
.table-foot { padding-block: 0.6rem }
.stepper { --gap: 0 }

@media (max-width: 700px) {
  main { padding: 0.75rem 0.5rem 2rem }
  .top { padding-inline: 0.75rem; column-gap: 0.5rem }
  .top h1 small { display: none }
  .top [role="tablist"] { order: 1; width: 100% }
}
