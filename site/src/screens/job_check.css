.job-fields {
  display: grid;
  grid-template-columns: repeat(4, minmax(0, 1fr));
  gap: 1rem;
}

.needs {
  grid-column: 1 / -1;
  display: grid;
  grid-template-columns: subgrid;
  row-gap: 0.75rem;
  margin: 0;
  padding: 1rem 0 0;
  border-top: 1px dashed var(--border);
}

.needs li {
  display: grid;
  grid-template-columns: auto 1fr;
  align-content: start;
  align-items: center;
  column-gap: 0.5rem;
}

.needs li.warning { grid-column: 1 / -1; }
.needs small { grid-column: 2; color: var(--muted-foreground); }

@media (width < 62rem) {
  .job-fields { grid-template-columns: repeat(2, minmax(0, 1fr)); }
}

@media (width < 34rem) {
  .needs li { grid-column: 1 / -1; }
}
