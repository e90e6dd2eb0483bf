.group { display: grid; grid-template-columns: minmax(0, 1fr); gap: 0.75rem; }

.group > header {
  grid-column: 1 / -1;
  display: grid;
  grid-template-columns: auto 1fr auto;
  align-items: center;
  column-gap: 0.75rem;
  padding: 0.6rem 1rem;
  border-bottom: 2px solid;
  border-radius: var(--radius) var(--radius) 0 0;
  background: var(--tone-soft, var(--muted));
  color: var(--tone, var(--muted-foreground));
}

.group > header :global(svg) { grid-row: span 2; width: 1.6rem; height: 1.6rem; }
.group > header small { grid-column: 2; color: inherit; }
.count { grid-area: 1 / 3 / 3; font: 600 2rem/1 var(--font-heading); }

.nobody {
  padding: 1.5rem;
  border: 1px dashed var(--border);
  border-radius: var(--radius);
  color: var(--muted-foreground);
  text-align: center;
}
