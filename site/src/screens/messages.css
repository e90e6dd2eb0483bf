.settings { gap: 0.75rem 2rem; padding-block: 0.75rem; }
.settings label { align-self: center; margin: 0; }
.inline { display: flex; align-items: center; gap: 0.75rem; white-space: nowrap; }

.mail {
  display: grid;
  grid-template-columns: 18rem minmax(0, 1fr);
  align-items: start;
  gap: 1.25rem;
}

.recipients { max-height: 60vh; overflow-y: auto; border: 0; box-shadow: none; }

.recipients :global([role="tab"]) {
  flex: none;
  width: 100%;
  height: auto;
  margin: 0;
  padding: 0.7rem 0.9rem;
  border: 0;
  border-radius: var(--radius);
}

.recipients :global([aria-selected="true"]) {
  background: var(--selected);
  box-shadow: inset 3px 0 var(--primary);
  font-weight: 600;
}

.name { flex: 1; overflow: hidden; text-align: start; text-overflow: ellipsis; }
.mail :global([role="tabpanel"]) { margin: 0; padding: 0; }

article { padding: clamp(1rem, 3vw, 2rem); }
article header { padding-bottom: 1rem; border-bottom: 1px solid var(--border); }

.letter {
  margin-top: 1.5rem;
  font: 1.08rem/1.6 var(--font-heading);
  white-space: pre-wrap;
}

@media (width < 50rem) {
  .mail { grid-template-columns: minmax(0, 1fr); }
  .recipients { max-height: 14rem; }
}
