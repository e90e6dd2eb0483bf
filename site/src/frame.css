/* On a tablet the links are still along the top, and only fit there without their icons. */
@media (48rem <= width < 58rem) {
  nav :global(svg) { display: none; }
}
