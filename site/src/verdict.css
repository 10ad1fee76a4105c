.headline {
  display: grid;
  grid-template-columns: auto 1fr;
  gap: 0 0.7rem;
  align-items: center;
  color: var(--muted-foreground);
  font-variant-numeric: tabular-nums;
}
.headline.clear { color: var(--calm); }
.headline.caught { color: var(--big); }
.headline :global(svg) { grid-row: span 2; width: 2rem; height: 2rem; }
.headline h2 { margin: 0; color: inherit; font-size: 1.35rem; line-height: 1.2; }
.headline p { margin: 0; color: var(--foreground); }

/* On a phone, a day would wrap some verdicts and not others, and the chart would jump during a drag. */
@media (width < 32rem) {
  .headline .with-day { min-height: 2.4em; align-content: center; }
}

.met { display: flex; gap: 0.6rem; align-items: baseline; }
.met strong { white-space: nowrap; }
.met ol { display: flex; flex-wrap: wrap; gap: 0.3rem; margin: 0; padding: 0; list-style: none; }
.met li {
  margin: 0;
  padding: 0.1rem 0.55rem;
  border-radius: 1rem;
  background: var(--short-lull);
  font-variant-numeric: tabular-nums;
}
.met li.big { background: var(--big); color: var(--on-strong); font-weight: 700; }
