/* On a tablet the links are still along the top, and only fit there without their icons. */
@media (48rem <= width < 70rem) {
  nav :global(svg) { display: none; }
}

/* On a small one, they need the name's room too. */
@media (48rem <= width < 60rem) {
  .brand span { display: none; }
}

nav .badge { background: var(--destructive); color: var(--background); }
