.timeline {
  display: grid;
  grid-template-columns: fit-content(50%) minmax(0, 1fr);
  align-items: center;
  gap: 0.3rem 0.75rem;
}

.timeline, .legend {
  color: var(--muted-foreground);
  font-size: 0.78rem;
  print-color-adjust: exact;
}

.label { overflow-wrap: anywhere; }
.axis { grid-column: 2; display: flex; justify-content: space-between; font-size: 0.7rem; }
.bar { display: flex; gap: 2px; height: var(--bar-height, 0.75rem); }

/* A gap of one day has to show, however long the job is. */
.bar span { flex-basis: 0; min-width: 4px; }

/* An outline takes no room, so it doesn't skew the widths as a border would. */
.bar span, .legend span::before {
  border-radius: 3px;
  outline: var(--edge);
  outline-offset: -1.5px;
  background: var(--fill);
}

.legend { display: flex; gap: 1rem; }
.legend span { display: flex; align-items: center; gap: 0.4rem; }
.legend span::before { content: ""; width: 1.4rem; height: 0.75rem; }
