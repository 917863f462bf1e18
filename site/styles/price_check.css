/* A receipt beside its shelf tag. The tag is printed card, so it's the same in dark mode. */
dialog.price-check { width: min(38rem, 100vw - 1rem); max-width: none }
.price-check .fields { grid-template-columns: repeat(auto-fit, minmax(9rem, 1fr)) }
.answer {
  display: flex;
  flex-wrap: wrap;
  gap: 1.25rem;
  align-items: center;
  justify-content: center;
}
.answer .receipt { flex: 1 1 18rem; font-size: 0.78rem }
.notes {
  margin: 0;
  padding-inline-start: 1.1rem;
  font-size: 0.82rem;
  color: var(--muted-foreground);
}

.tag {
  display: grid;
  min-width: 11rem;
  margin: 0;
  padding-bottom: 0.8rem;
  overflow: hidden;
  border-radius: 6px;
  background: white;
  box-shadow: 0 2px 8px #0004;
  color: #1b1b1b;
  text-align: center;
  rotate: 2deg;
}
.tag figcaption {
  margin: 0 0 0.6rem;
  padding: 0.25rem;
  background: #1b1b1b;
  color: white;
  font-weight: 700;
  letter-spacing: 0.15em;
  text-transform: uppercase;
}
.tag strong { padding-inline: 0.6rem; font-size: 2rem; line-height: 1.15; letter-spacing: -0.03em }
.tag.on-offer { background: #ffde3b }
.tag .saving {
  margin: 0.5rem 0.6rem 0;
  padding-top: 0.4rem;
  border-top: 1px solid;
  font-size: 1.1rem;
  font-weight: 700;
}
