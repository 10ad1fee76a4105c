/* It's pinned near the top, so that the button stays put when the results appear below it. */
.practice { width: min(62rem, 100vw - 1.5rem); max-width: none; max-height: 92dvh; margin-top: 4dvh; }
.practice::backdrop { backdrop-filter: blur(10px); }

header { display: flex; gap: 0.75rem; align-items: center; }
header > * { align-self: center; margin-block: 0; }
header h2 { flex: 1; font-family: var(--font-heading); font-size: 1.35rem; }

.commentary { min-height: 3rem; font-variant-numeric: tabular-nums; }
.commentary > h3 { margin: 0; font-size: 1.35rem; line-height: 1.2; }
.commentary > p { margin: 0; }

.view { overflow: hidden; border-radius: 0.6rem; }

.buttons { display: flex; flex-wrap: wrap; gap: 0.75rem; align-items: center; justify-content: space-between; }
.call { min-width: 12rem; height: 3rem; font-size: 1.125rem; }

.rivals dl { display: grid; grid-template-columns: repeat(auto-fit, minmax(14rem, 1fr)); gap: 0.6rem 1rem; margin-top: 0.5rem; }
.rivals dl > div { display: block; }
.rivals dt { color: var(--foreground); font-weight: 600; }
.rivals dd { margin: 0; }

@media (width < 40rem) {
  .commentary { min-height: 4.5rem; }
  .call { flex: 1 0 100%; }
}
