/* The table's own margins suit a single button, and would make two overlap on a phone. */
.buttons { display: inline-flex; }
.buttons :global(button) { margin-inline: 0; }
