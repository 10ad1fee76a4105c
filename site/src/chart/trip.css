.launch {
  --tone: var(--muted-foreground);
  inset-block: 2.4rem 0;
  border-top: 3px solid var(--tone);
  background: light-dark(#fff3, #fff2);
  box-shadow: -2px 0 0 var(--marker), inset -1px 0 0 light-dark(#fffa, #fff6);
  text-align: left;
}
.launch.clear { --tone: var(--calm); }
.launch.caught { --tone: var(--big); }

.flag {
  display: inline-block;
  margin-top: -3px;
  padding: 0.1rem 0.45rem;
  border-radius: 0 0.35rem 0.35rem 0;
  background: var(--marker);
  color: var(--on-marker);
  font-weight: 700;
}

.kayak {
  position: absolute;
  z-index: 1;
  width: clamp(3.25rem, 6vw, 4.75rem);
  overflow: visible;
  translate: -50% -52%;
  filter: drop-shadow(0 1px 1px #0006);
}
.hull { fill: var(--marker); stroke: #6b4a00; stroke-width: 0.8; }
.jacket { fill: #d92f45; }
.helmet { fill: white; stroke: #123; stroke-width: 0.8; }
.shaft { stroke: #1a2630; stroke-width: 1.6; }
.blade { stroke: white; stroke-width: 4.5; stroke-linecap: round; }

.boat { transition: rotate 600ms ease-in, translate 600ms; }
.capsized .boat { rotate: -180deg; translate: 0 4px; }

.paddle { transform-origin: 6px -10px; }
@media (prefers-reduced-motion: no-preference) {
  .paddling .paddle { animation: stroke 450ms ease-in-out infinite alternate; }
}
@keyframes stroke { to { rotate: 75deg; } }
