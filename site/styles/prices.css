/* The cuts, and the prices between them. */
.cuts { position: absolute; inset: 2.8rem 0 0 var(--label); z-index: -1 }
.cuts .placed { border-inline-start: 1px dashed #8885 }
.cuts .losing { background: var(--loss-wash) }

.price-lane .track { height: 2.2rem }
.cell { padding: 1px; container-type: inline-size }
.cell > * {
  display: flex;
  flex-wrap: wrap;
  place-content: center;
  align-items: baseline;
  gap: 0 0.25rem;
  width: 100%;
  height: 100%;
  min-height: 0;
  padding: 0;
  overflow: hidden;
  border-radius: 4px;
  background: var(--list-fill);
  color: var(--muted-foreground);
  font-size: 0.74rem;
  font-variant-numeric: tabular-nums;
  line-height: 1.15;
  white-space: nowrap;
}
.cell small { font-size: 0.64rem; color: inherit }
.cell.discounted > * { background: var(--deal-fill); color: var(--foreground) }
.cell.losing > * { background: var(--loss-fill); color: white }

/* Half a price would mislead, so a cell that's too narrow has only its color. */
.cell span { overflow: hidden; text-overflow: ellipsis }
@container (max-width: 3.2rem) { .cell span { font-size: 0.64rem } }
@container (max-width: 2.5rem) { .cell > * > * { opacity: 0 } }

.legend {
  display: flex;
  flex-wrap: wrap;
  gap: 0.25rem 1rem;
  margin: 0;
  padding: 0.7rem 1rem;
  list-style: none;
}
.legend .end { margin-inline-start: auto }
.legend li {
  display: flex;
  align-items: center;
  gap: 0.35rem;
  margin: 0;
  font-size: 0.72rem;
  color: var(--muted-foreground);
}
.swatch {
  display: inline-block;
  flex: none;
  width: 0.7rem;
  height: 0.7rem;
  border-radius: 3px;
  background: var(--kind);
}
.swatch.on-offer { --kind: var(--deal-fill) }
.swatch.below-cost { --kind: var(--loss-fill) }

#piece-title { scroll-margin-block: 1rem 18rem }
.pieces { margin-bottom: 0.15rem }
.piece { padding: 0.3rem 1px }
.piece button {
  justify-content: center;
  width: 100%;
  height: 100%;
  min-height: 0;
  padding: 0;
  overflow: hidden;
  border: 1px solid #8886;
  border-radius: 4px;
  background: var(--card);
  color: var(--muted-foreground);
  font-size: 0.66rem;
  text-align: center;
  white-space: nowrap;
}
.piece.losing button { border-color: var(--loss); color: var(--loss) }
.pieces .piece button[aria-pressed="true"] {
  border-color: var(--foreground);
  background: var(--foreground);
  color: var(--card);
}
.loss { color: var(--loss); font-weight: 700 }
tr:has(.loss) { --row-background: var(--loss-wash) }
