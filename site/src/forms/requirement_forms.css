fieldset { gap: 0.25rem; }
.line { align-items: center; min-height: 2rem; }
