article { display: grid; grid-template-columns: minmax(0, 1fr); gap: 0.85rem; padding: 1rem; break-inside: avoid; }
h3 { display: flex; align-items: center; gap: 0.6rem; }
.name { color: inherit; text-decoration: none; }
.name:hover { text-decoration: underline; }

.gap {
  display: grid;
  gap: 0.1rem;
  padding-inline-start: 0.75rem;
  border-inline-start: 3px solid var(--tone);
}

.gap strong { color: var(--tone); }
.when { color: var(--muted-foreground); font-size: 0.8rem; }
.gap .row { margin-top: 0.35rem; }

footer { margin-top: 0; }
footer .status { white-space: normal; }
