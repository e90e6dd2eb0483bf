@import "stet/look";

@palette { color: #1f4e6b; gray: warm }

:root {
  --font-heading: "Iowan Old Style", Charter, Georgia, "Liberation Serif", serif;
  --paper: light-dark(#f7f5f0, #151413);
}

body { background: var(--paper); }
h1 { font-size: 2rem; letter-spacing: -0.01em; }
h2 { font-family: var(--font-heading); font-size: 1.3rem; }
h3 { font-family: var(--font-sans); font-size: 1rem; }
h1, h2, h3, p, li { overflow-wrap: anywhere; }
:where(.card, .row, header) :where(h2, h3, p) { margin-block: 0; }

.brand { font-family: var(--font-heading); font-size: 1.15rem; }
.pair { display: grid; grid-template-columns: repeat(2, minmax(0, 1fr)); gap: 0.75rem; }

/* A table's own margins suit a single button, and would make two overlap on a phone. */
.buttons { display: inline-flex; }
.buttons button { margin-inline: 0; }

.board {
  display: grid;
  grid-template-columns: repeat(3, minmax(0, 1fr));
  align-items: start;
  gap: 1.25rem;
}

@media (width < 62rem) {
  .board { grid-template-columns: minmax(0, 1fr); }
}

@media print {
  body { background: none; }
  .screen-only { display: none; }
}

/* A verdict colors whatever is inside it. Waivers are striped and gaps are hollow, so that the
   three can be told apart without color. */
[data-verdict="cleared"] {
  --tone: var(--success);
  --tone-soft: var(--success-soft);
  --fill: var(--success-mark);
  --edge: none;
}

[data-verdict="waived"] {
  --tone: var(--warning);
  --tone-soft: var(--warning-soft);
  --fill: repeating-linear-gradient(135deg, var(--warning-mark) 0 3px, var(--warning-soft) 3px 6px);
  --edge: 1.5px solid var(--warning-mark);
}

[data-verdict="blocked"] {
  --tone: var(--destructive);
  --tone-soft: var(--destructive-soft);
  --fill: var(--destructive-soft);
  --edge: 1.5px solid var(--destructive);
}
