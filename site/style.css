@import "stet/look";

@palette { color: #0e6f86 }

:root {
  --radius: 0.6rem;
  --font-heading: "Iowan Old Style", "Palatino Linotype", Charter, Georgia, "Liberation Serif", serif;

  --sky-top: light-dark(#dcecf2, #0c1a28);
  --sky-low: light-dark(#fbf4e6, #223a4d);
  --water: light-dark(#2a8aa0, #16657a);
  --water-edge: light-dark(#0d5467, #8fd3e0);
  --deep: light-dark(#0b3b4f, #07222f);

  /* These mean the same everywhere: over the limit, long enough, and too short. */
  --big: light-dark(#c8432a, #ff8f70);
  --big-bright: #ff7d58;
  --calm: light-dark(#12795a, #5fd3a7);
  --short-lull: light-dark(#0d546722, #ffffff1c);
  --on-strong: light-dark(#fff, #0a1a20);

  --marker: #ffc233;
  --on-marker: #241a00;
  --neutral: light-dark(#a9bcc2, #56696f);
  --hatching: repeating-linear-gradient(135deg, #8884 0 2px, transparent 2px 7px);
  --surface-height: 11rem;
}

main {
  display: grid;
  grid-template-columns: minmax(0, 1fr);
  gap: 0.75rem;
  max-width: 80rem;
  margin-inline: auto;
  padding: 1rem clamp(0.75rem, 3vw, 2rem) 3rem;
}

.masthead { display: flex; flex-wrap: wrap; gap: 0.75rem; align-items: center; justify-content: space-between; }
.masthead h1 { font-size: clamp(1.6rem, 4vw, 2.1rem); }

.panel {
  overflow: hidden;
  border: 1px solid var(--border);
  border-radius: 0.9rem;
  background: var(--card);
}

.legend { display: flex; flex-wrap: wrap; gap: 0.2rem 1rem; margin: 0; padding: 0; list-style: none; }
.legend li { display: flex; gap: 0.35rem; align-items: center; margin: 0; }
:where(.legend i) { width: 0.8rem; height: 0.55rem; border-radius: 2px; }

.panel.padded { display: flex; flex-direction: column; gap: 0.9rem; padding: 1rem 1.1rem; }
.panel hgroup h2 { font-family: var(--font-heading); font-size: 1.35rem; }
.panel.padded tr { --row-background: var(--card); }
.lede { color: var(--foreground); }

.pair { display: grid; grid-template-columns: repeat(auto-fit, minmax(min(26rem, 100%), 1fr)); gap: 0.75rem; }
