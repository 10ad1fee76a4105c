/* A record can have over 200 hours, which mustn't bury the rest of the page. */
.hour-table { max-height: min(32rem, 70vh); }
.hour-table :global(table) { min-width: 0; }
.hour-table :global(:is(th, td)) { min-width: 0; }

.hour { color: var(--water-edge); font-weight: 600; }
.hour-table :global(tbody tr:hover) { --row-background: color-mix(in srgb, var(--water) 7%, var(--card)); }
.hour-table :global(tbody tr:has([aria-current="true"])) {
  --row-background: color-mix(in srgb, var(--water) 18%, var(--card));
}

/* Cards would show two hours to a phone's screen, so each row folds into two lines instead. */
@media (width < 44rem) {
  .hour-table :global(:is(table, thead, tbody)) { display: block; }
  .hour-table :global(thead) { position: sticky; top: 0; z-index: 2; background: var(--card); }
  .hour-table :global(tr) {
    display: grid;
    grid-template-columns: 4fr 6fr 5fr 5fr;
    padding-block: 0.35rem;
    border-bottom: 1px solid var(--border);
    background: var(--row-background);
  }
  .hour-table :global(:is(th, td)) {
    height: auto;
    padding: 0.1rem 0.25rem;
    border: 0;
    box-shadow: none;
    font-size: 0.8125rem;
    text-align: left;
    white-space: normal;
  }
  .hour-table :global(:is(th, td):nth-child(n + 5)) { grid-column: span 2; }
  .hour { text-align: left; white-space: normal; }
}
