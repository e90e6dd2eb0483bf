.layout {
  display: grid;
  grid-template-columns: minmax(0, 1fr) minmax(0, 2fr);
  align-items: start;
  gap: 1rem;
}

.stack { --gap: 1rem; }
.card { padding-block: 1rem 0.5rem; }
.list { margin-top: 0.5rem; }
.list .row { --gap: 0.4rem; }
.checklist-name { min-width: 9.5rem; }

@media (width < 62rem) {
  .layout { grid-template-columns: minmax(0, 1fr); }
  .checklist-name { width: 100%; }
}
