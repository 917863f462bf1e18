.rules {
  display: grid;
  grid-template-columns: repeat(auto-fit, minmax(min(22rem, 100%), 1fr));
  gap: 1rem;
}
.rules .panel { display: grid; gap: 0.7rem; align-content: start; padding: 1.25rem }
.rules p { margin: 0; color: var(--muted-foreground) }
.rules input { width: 6rem }

.order { grid-column: 1 / -1 }
.order ol {
  display: grid;
  grid-template-columns: repeat(auto-fit, minmax(11rem, 1fr));
  gap: 0.8rem;
  margin: 0;
  padding: 0;
  list-style: none;
}
.order li { margin: 0; counter-increment: step }
.order strong {
  display: block;
  margin-bottom: 0.5rem;
  padding: 0.5rem 0.8rem;
  border-radius: 6px;
  background: var(--kind);
  color: white;
  clip-path: polygon(0 0, calc(100% - 0.9rem) 0, 100% 50%, calc(100% - 0.9rem) 100%, 0 100%);
}
.order strong::before { content: counter(step) ". " }
