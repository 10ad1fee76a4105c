header { display: flex; flex-wrap: wrap; gap: 0.5rem 2rem; align-items: end; justify-content: space-between; }

.counter { display: flex; gap: 0.6rem; align-items: center; }
.counter input { width: 8rem; }
.counter strong { min-width: 2ch; }

.habit { display: grid; }
.habit small, .rate small, .method { color: var(--muted-foreground); font-weight: 400; }
.method { font-size: 0.8125rem; }

.rate {
  display: grid;
  grid-template-columns: minmax(5rem, 1fr) 2.6rem 6rem;
  gap: 0.5rem;
  align-items: center;
  width: clamp(14rem, 26vw, 22rem);
  max-width: 100%;
  margin-left: auto;
  text-align: right;
}
.rate strong { font-size: 1rem; }

.meter { overflow: hidden; height: 0.8rem; border-radius: 0.25rem; background: light-dark(#f6c3b4, #6d3526); }
.fill { height: 100%; background: var(--calm); transition: width 150ms; }

@media (width < 40rem) {
  .rate { grid-template-columns: minmax(0, 1fr) auto; gap: 0 0.5rem; width: 100%; }
  .rate small { grid-column: 1 / -1; text-align: left; }
}
