header, footer {
  display: flex;
  flex-wrap: wrap;
  gap: 0.5rem 1rem;
  align-items: center;
  justify-content: space-between;
  padding: 0.7rem 1rem;
}
footer { padding-top: 0.2rem; }

/* Whether the tools wrap mustn't depend on the verdict, or the chart would jump during a drag. */
header > :global(.headline) { flex: 1 1 24rem; }

.tools { display: flex; flex-wrap: wrap; gap: 0.4rem; align-items: center; }

.stage { scroll-margin-top: 16rem; cursor: ew-resize; touch-action: pan-y; user-select: none; }
.stage:focus-visible { outline: 2px solid var(--ring); outline-offset: 1px; }

@media (width < 30rem) {
  header, footer { padding-inline: 0.6rem; }
  .tools { flex: 1; gap: 0.25rem; justify-content: space-between; }
  .tools button:not(.icon) { padding-inline: 0.45rem; font-size: 0.8125rem; }
}
