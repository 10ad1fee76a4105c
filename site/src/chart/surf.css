.surf {
  position: relative;
  overflow: hidden;
  background: linear-gradient(var(--sky-top), var(--sky-low) 55%);
  font-size: 0.75rem;
  text-align: center;
  font-variant-numeric: tabular-nums;
}

.spells { position: relative; height: 2.25rem; }

.spell {
  top: 0.6rem;
  height: 1.5rem;
  border-inline: 1px solid transparent;
  border-radius: 0.4rem;
  background: var(--short-lull) padding-box;
  color: var(--muted-foreground);
  font-weight: 600;
  line-height: 1.5rem;
}
.spell.set { background-color: var(--big); color: var(--on-strong); }
.spell.long { background-color: var(--calm); color: var(--on-strong); }
@container (width < 3.6rem) { .spell span, .gap span { display: none; } }

.sea { position: relative; }
.surface { display: block; width: 100%; height: var(--surface-height); }
.surface path { vector-effect: non-scaling-stroke; stroke-linejoin: round; }
.water { fill: var(--water); }
.mean { stroke: var(--foreground); stroke-opacity: 0.3; stroke-dasharray: 2 5; }
.edge { fill: none; stroke: var(--water-edge); stroke-width: 2; }
.edge.big { stroke: var(--big-bright); stroke-width: 3.5; stroke-linecap: round; }

.depths {
  position: relative;
  margin-top: -1px;
  padding-top: 1.2rem;
  background: linear-gradient(var(--water), var(--deep) 70%);
}
.heights { position: relative; height: 5.5rem; color: white; }

.wave {
  bottom: 0;
  border-inline: 1px solid transparent;
  border-radius: 4px 4px 0 0;
  background: rgb(170 225 235 / 0.4) padding-box;
}
.wave.big { background-color: var(--big-bright); }
.wave span { position: absolute; inset: auto 0 0.15rem; font-size: 0.6875rem; }
.wave.big span { color: #2a0d05; font-weight: 600; }
@container (width < 1.6rem) { .wave span { display: none; } }

.limit { position: absolute; inset-inline: 0; margin-bottom: -1px; border-top: 1px dashed white; }

/* The line's label is above the tallest that a bar can be, with a sample of the line beside it. */
.key {
  position: absolute;
  top: 0;
  left: 0.4rem;
  display: flex;
  gap: 0.35rem;
  align-items: center;
  padding: 0 0.35rem;
  border-radius: 0.25rem;
  background: var(--deep);
  color: white;
  font-weight: 600;
  line-height: 1.05rem;
}
.key::before { content: ""; width: 1.1rem; border-top: 1px dashed white; }

.gap {
  inset-block: 0;
  display: grid;
  place-items: center;
  min-width: 2px;
  background: var(--hatching), var(--card);
  color: var(--muted-foreground);
  font-weight: 600;
}

.axis { position: relative; height: 1.5rem; color: var(--muted-foreground); font-size: 0.75rem; }
.axis span { position: absolute; top: 0.2rem; translate: -50%; }

.future {
  position: absolute;
  inset: 0 0 0 auto;
  display: grid;
  place-items: center;
  background: linear-gradient(light-dark(#e6edf0, #1b2a35), light-dark(#b9cbd2, #101c25));
  color: light-dark(#44585f, #9fb4bb);
  font-size: 0.9rem;
  font-style: italic;
}
