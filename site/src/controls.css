.controls {
  display: grid;
  grid-template-columns: minmax(25rem, 1.5fr) 1fr 1fr;
  gap: 0.75rem 2.5rem;
  align-items: center;
  padding-block: 0.6rem;
  background: var(--background);
}

.choice { display: flex; gap: 0.5rem; }
.choice select { flex: 1; min-width: 0; font-weight: 600; }

.setting { display: grid; grid-template-columns: 1fr auto; gap: 0.2rem 0.5rem; align-items: baseline; }
.setting output { font-size: 1.125rem; font-weight: 700; font-variant-numeric: tabular-nums; }
.setting input { grid-column: 1 / -1; width: 100%; }

/* The settings stay in reach while she reads the figures that they change. */
@media (width >= 56rem) and (height >= 40rem) {
  .controls { position: sticky; top: 0; z-index: 5; }
}

@media (width < 56rem) {
  .controls { grid-template-columns: 1fr 1fr; column-gap: 1.25rem; }
  .choice { grid-column: 1 / -1; }
}

@media (width < 30rem) {
  .setting { grid-template-columns: 1fr; gap: 0; }
}
