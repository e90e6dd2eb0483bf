.job-fields {
  display: grid;
  grid-template-columns: repeat(4, minmax(0, 1fr));
  gap: 1rem;
}

.needs {
  grid-column: 1 / -1;
  display: grid;
  grid-template-columns: subgrid;
  row-gap: 0.75rem;
  margin: 0;
  padding: 1rem 0 0;
  border-top: 1px dashed var(--border);
}

.needs li {
  display: grid;
  grid-template-columns: auto 1fr;
  align-content: start;
  align-items: center;
  column-gap: 0.5rem;
}

.needs li.warning { grid-column: 1 / -1; }
.needs small { grid-column: 2; color: var(--muted-foreground); }

.board {
  display: grid;
  grid-template-columns: repeat(3, minmax(0, 1fr));
  align-items: start;
  gap: 1.25rem;
}

.group { display: grid; grid-template-columns: minmax(0, 1fr); gap: 0.75rem; }

.group > header {
  display: grid;
  grid-template-columns: auto 1fr auto;
  align-items: center;
  column-gap: 0.75rem;
  padding: 0.6rem 1rem;
  border-bottom: 2px solid;
  border-radius: var(--radius) var(--radius) 0 0;
  background: var(--tone-soft);
  color: var(--tone);
}

.group > header :global(svg) { grid-row: span 2; width: 1.6rem; height: 1.6rem; }
.group > header small { grid-column: 2; color: inherit; }
.count { grid-area: 1 / 3 / 3; font: 600 2rem/1 var(--font-heading); }

.nobody {
  padding: 1.5rem;
  border: 1px dashed var(--border);
  border-radius: var(--radius);
  color: var(--muted-foreground);
  text-align: center;
}

@media (width < 62rem) {
  .job-fields { grid-template-columns: repeat(2, minmax(0, 1fr)); }
  .board { grid-template-columns: minmax(0, 1fr); }
}

@media (width < 34rem) {
  .needs li { grid-column: 1 / -1; }
}
