.method {
  display: grid;
  grid-template-columns: repeat(auto-fit, minmax(15rem, 1fr));
  gap: 1rem 2.5rem;
  padding: 1rem 1.1rem 0;
}

h2 { margin: 0 0 0.2rem; font-size: 0.9rem; }
p { margin: 0; color: var(--muted-foreground); }
