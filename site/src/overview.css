header {
  display: flex;
  flex-wrap: wrap;
  gap: 0.2rem 1rem;
  justify-content: space-between;
  margin-bottom: 0.35rem;
  color: var(--muted-foreground);
  font-size: 0.8125rem;
}

.facts { margin: 0; }

i.tide { height: 2px; background: var(--foreground); }
i.long-lull { background: var(--calm); }

.strip { position: relative; cursor: ew-resize; touch-action: pan-y; user-select: none; }
.strip svg { display: block; width: 100%; }

.levels { height: 4rem; }
.water { fill: light-dark(#8cc4d1, #2b7488); shape-rendering: crispEdges; }
path.tide { fill: none; stroke: var(--foreground); stroke-width: 1.5; vector-effect: non-scaling-stroke; }

.ribbon { height: 0.5rem; margin-top: 0.15rem; background: var(--short-lull); }
path.long-lull { fill: var(--calm); }
.missing { fill: var(--background); }

.dimmed, .close-up, .pin { position: absolute; inset-block: -0.15rem; pointer-events: none; }
.dimmed { background: var(--background); opacity: 0.72; }
.close-up {
  min-width: 4px;
  border-radius: 0.25rem;
  outline: 1.5px solid var(--foreground);
  background: #ffc23326;
}
.pin { width: 2px; translate: -50%; background: var(--marker); }
