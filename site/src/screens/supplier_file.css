.year { --bar-height: 1.1rem; }
.months { position: relative; width: 100%; height: 1.1rem; overflow: hidden; }

.months span {
  position: absolute;
  padding-left: 0.25rem;
  border-left: 1px solid var(--input);
}

@media (width < 44rem) {
  .months span:not(:nth-child(3n + 1)) { display: none; }
}
