.card :global(td) { padding: 0.4rem; vertical-align: middle; }

.square {
  display: grid;
  align-content: start;
  justify-content: start;
  gap: 0.1rem;
  width: 100%;
  min-width: 11rem;
  padding: 0.7rem 0.9rem;
  border-inline-start: 4px solid var(--tone);
  border-radius: var(--radius);
  background: var(--tone-soft);
  text-align: start;
  print-color-adjust: exact;
}

.square:hover { box-shadow: 0 0 0 1.5px var(--tone); }
.square strong { color: var(--tone); }

@media (width >= 44rem) {
  /* A square can only fill its cell if the table has a height, however small. */
  .card :global(table) { height: 1px; }
  .square { height: 100%; min-height: 5.5rem; }
}
