header { display: flex; flex-wrap: wrap; gap: 0.5rem 2rem; align-items: end; justify-content: space-between; }
hgroup { flex: 1 1 24rem; }

.counter { display: flex; gap: 0.6rem; align-items: center; }
.counter input { width: 8rem; }
.counter strong { min-width: 2ch; }

.habit { display: grid; }
.habit small, .rate small, .method { color: var(--muted-foreground); font-weight: 400; }
.method { font-size: 0.8125rem; }

.rate {
  display: grid;
  grid-template-columns: minmax(5rem, 1fr) 2.6rem 6rem;
  gap: 0.5rem;
  align-items: center;
  width: clamp(14rem, 23vw, 20rem);
  max-width: 100%;
  margin-left: auto;
  text-align: right;
}
.rate strong { font-size: 1rem; }

.meter { overflow: hidden; height: 0.8rem; border-radius: 0.25rem; background: light-dark(#f6c3b4, #6d3526); }
.fill { height: 100%; background: var(--calm); transition: width 150ms; }

/* The last column's words change as the marker is dragged, which mustn't shift the others. */
.habit-table :global(th:last-child) { width: 22%; }

section { container: habits / inline-size; }

/* In less room than this the rows are cards, whose padding makes room for their labels. */
@container habits (48rem < width < 66rem) {
  .habit-table :global(:is(th, td)) { min-width: 0; padding-inline: 0.4rem; }
  .habit-table :global(table) { min-width: 0; }
}

@media (width < 72rem) {
  .habit-table :global(.status) { white-space: normal; }
  .rate { grid-template-columns: minmax(0, 1fr) auto; gap: 0 0.5rem; width: 100%; min-width: 8rem; }
  .rate small { grid-column: 1 / -1; text-align: left; }
}
