/* Without this the columns keep a least width, and the last is pushed off a phone's screen. */
.set-table :global(:is(th, td)) { min-width: 0; padding-inline: 0.4rem; }
.set-table :global(table) { min-width: 0; }
