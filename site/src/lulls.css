figure { position: relative; display: flex; flex: 1; flex-direction: column; margin: 0; font-size: 0.75rem; }
figcaption { margin-top: 1.4rem; color: var(--muted-foreground); font-size: inherit; text-align: center; }

.bins {
  display: grid;
  flex: 1;
  grid-auto-columns: 1fr;
  grid-auto-flow: column;
  min-height: 11rem;
  margin: 0;
  padding: 0;
  border-bottom: 1px solid var(--muted-foreground);
  list-style: none;
}
.bins li {
  position: relative;
  display: flex;
  flex-direction: column;
  justify-content: end;
  min-width: 0;
  margin: 0;
  padding-inline: 2px;
  text-align: center;
}

.count { font-weight: 600; }
.long { background: var(--calm); }
.short { background: var(--neutral); }
.from { position: absolute; top: 100%; left: 0; translate: -50% 0.15rem; color: var(--muted-foreground); }

.needed {
  position: absolute;
  inset-block: 0 2.5rem;
  border-left: 2px solid var(--marker);
  translate: -1px;
  pointer-events: none;
}
.needed span {
  position: absolute;
  padding: 0.1rem 0.45rem;
  border-radius: 0 0.35rem 0.35rem 0;
  background: var(--marker);
  color: var(--on-marker);
  font-weight: 700;
  white-space: nowrap;
}
.needed.late span { right: 0; border-radius: 0.35rem 0 0 0.35rem; }
