/* Every lane is a label and a track, and all the tracks have the same days. */
.board { --label: 12.5rem; margin-inline-end: 0.5rem; position: relative; isolation: isolate }
.lane { display: grid; grid-template-columns: var(--label) minmax(0, 1fr); user-select: none }
.track { position: relative; min-height: 1.8rem }

.placed {
  position: absolute;
  inset-block: 0;
  left: calc(var(--from) * 100% / var(--days));
  width: calc(var(--length) * 100% / var(--days));
}

.lane-label {
  display: grid;
  align-content: center;
  padding-inline: 1rem 0.5rem;
  font-size: 0.8rem;
  line-height: 1.25;
}
.lane-label > * { overflow: hidden; text-overflow: ellipsis; white-space: nowrap }
.lane-label small { font-size: 0.7rem; color: var(--muted-foreground) }
/* It wraps, since an ellipsis would hide “with exceptions”. */
.lane-label .excepted { flex: 1 1 55%; white-space: normal }
.lane-label:where(:has(.excepted)) { padding-block: 0.22rem }

.dates {
  position: sticky;
  top: 0;
  z-index: 1;
  background: var(--card);
  border-block: 1px solid var(--border);
}
.dates .track { height: 2.7rem; overflow: hidden }
.date { display: grid; place-items: end center; padding-bottom: 0.2rem; font-size: 0.66rem }
.date b { position: absolute; top: 0.2rem; left: 0.2rem; font-size: 0.72rem; white-space: nowrap }
.date span { min-width: 1.1rem; line-height: 1.1rem; border-radius: 1rem; text-align: center }
.date.weekend { color: var(--muted-foreground); background: #8881 }
.date.today span { background: var(--primary); color: var(--primary-foreground); font-weight: 700 }
.zoom-quarter .date:not(.today) span { display: none }

.offer-lane { scroll-margin-block: 8rem }
.offer-lane .track { height: 2.35rem }
.bar {
  inset-block: 0.3rem;
  border-radius: 6px;
  background: var(--kind);
  color: white;
  container-type: inline-size;
}
.bar.cut-start { border-start-start-radius: 0; border-end-start-radius: 0 }
.bar.cut-end { border-start-end-radius: 0; border-end-end-radius: 0 }
.bar button {
  position: relative;
  display: flex;
  align-items: center;
  justify-content: start;
  gap: 0.35rem;
  width: 100%;
  height: 100%;
  min-height: 0;
  padding: 0 0.7rem;
  overflow: hidden;
  background: none;
  color: inherit;
  font-size: 0.78rem;
  white-space: nowrap;
}
.bar b { overflow: hidden; text-overflow: ellipsis }
.bar svg { flex: none; width: 0.75rem; height: 0.75rem }
.bar button span { margin-inline-start: auto; font-size: 0.7rem; opacity: 0.9 }
@container (max-width: 11.5rem) { .bar button span { display: none } }
@container (max-width: 6rem) { .bar svg { display: none } }
@container (max-width: 4rem) { .bar button { padding: 0 0.2rem; font-size: 0.66rem } }

.bar button { cursor: grab }
.bar:hover { filter: brightness(1.1) }
.grip { position: absolute; inset-block: 0; width: min(0.6rem, 25%); cursor: ew-resize }
.grip-start { left: 0 }
.grip-end { right: 0 }
.bar:hover .grip { background: linear-gradient(#fffb 0 0) center / 2px 45% no-repeat }
.cut-start .grip-start, .cut-end .grip-end { display: none }

/* The days that an offer leaves out are notched, or gray if none of it runs. */
.gaps { position: absolute; inset: 0; overflow: clip; border-radius: inherit }
.gap, .swatch.gap { background: repeating-linear-gradient(90deg, var(--card) 0 3px, transparent 3px 6px) bottom / 100% 5px no-repeat }
.gap.whole { background: repeating-linear-gradient(-45deg, #55595e 0 4px, #74797f 4px 8px) }
.swatch.gap:not(.whole) { background-color: var(--muted-foreground); background-size: 100% 4px }

.flag { margin-inline-end: 0.3rem }
.flag.blamed { color: var(--loss) }
.flag.too-soon { color: var(--early) }

.blank-lane .track, .sketch {
  display: flex;
  align-items: center;
  justify-content: center;
  gap: 0.4rem;
  border-radius: 6px;
  white-space: nowrap;
}
.blank-lane .track {
  margin-block: 0.25rem 0.45rem;
  outline: 1px dashed #8888;
  outline-offset: -1px;
  background: var(--card);
  color: var(--muted-foreground);
  font-size: 0.76rem;
  cursor: crosshair;
}
.blank-lane .track:hover { outline-color: var(--primary); color: var(--primary-text) }
.sketch { background: var(--deal-fill); color: var(--foreground); font-weight: 700 }
@media (pointer: coarse) { .for-mouse { display: none } }
@media not (pointer: coarse) { .for-touch { display: none } }

/* In a preview, the days that an offer gives up are hatched, and the other offers step back. */
.trimmed {
  inset-block: 0.3rem;
  border: 1px dashed var(--kind);
  border-radius: 6px;
  background: repeating-linear-gradient(-45deg, color-mix(in srgb, var(--kind) 40%, transparent) 0 2px, transparent 2px 7px);
}
.bystander .bar { opacity: 0.3 }

@media (max-width: 700px) {
  .board { --label: 0rem; margin-inline: 0.25rem }
  .lane { grid-template-columns: minmax(0, 1fr) }
  .lane-label { display: flex; align-items: baseline; gap: 0.5rem; padding: 0.35rem 0.5rem 0 }
  .lane-label:empty, .zoom-six_weeks .date:not(.today) span { display: none }
  .zoom-quarter .date:nth-child(even) b { display: none }
}
