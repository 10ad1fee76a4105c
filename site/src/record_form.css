.open-record { width: min(38rem, 100vw - 2rem); max-width: none; }

form p { margin-bottom: 0; }

textarea {
  height: 10rem;
  field-sizing: fixed;
  font-family: ui-monospace, monospace;
  white-space: pre;
}

.measures { display: grid; grid-template-columns: 1fr 1fr; gap: 1rem; align-items: start; }

footer { display: flex; flex-wrap: wrap; gap: 0.5rem; }
