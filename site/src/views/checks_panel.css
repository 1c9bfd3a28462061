.warnings { display: grid; gap: 10px; margin: 0; padding: 0; list-style: none }
.warnings li, .all-clear { display: flex; align-items: start; gap: 8px; margin: 0 }
.warnings span { flex: 1 }
.warnings :global(svg) { flex: none; margin-top: 3px; color: light-dark(#b26b00, var(--gap)) }
.all-clear :global(svg) { flex: none; margin-top: 3px; color: light-dark(#12805c, var(--channel)) }
