/* Finished comes last, and runs under the other three groups. */
.board > :global(:last-child) {
  grid-column: 1 / -1;
  grid-template-columns: subgrid;
  align-items: start;
  column-gap: normal;
}

.pages { grid-column: 1 / -1; }
.dates { white-space: nowrap; }
