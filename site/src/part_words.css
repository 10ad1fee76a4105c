.scope { font-family: var(--font-sans); vertical-align: middle; }
