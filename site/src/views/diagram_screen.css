.sheet { overflow: hidden; border: 1px solid var(--border); border-radius: 12px; background: white }
.sheet :global(#diagram) { display: block; width: 100%; height: auto }

/* The buttons have a row of their own, so that they hide nothing. */
.sheet :global(.zoomable-buttons) { position: static; justify-content: end; padding: 0 8px 8px }

/* The whole cap fits in the window, unless that would make it too small to read. */
@media screen {
  .sheet { width: 100%; max-width: max(44rem, (100dvh - 14.5rem) * 1.14); margin-inline: auto }
}

@media print {
  header { display: none }
  .sheet { border: 0 }
  .sheet :global(.zoomable-buttons) { display: none }

  /* It shrinks to fit one sheet, since a page break would cut through a line of its text. */
  main { padding-block: 0 }
  .sheet { margin-block: 0 }
  .sheet :global(#diagram) { max-height: 99vh }

  /* Zooming is for the screen. On paper it would cut off the cap's size and the key. */
  .sheet :global(:has(#diagram)) { scale: none !important; translate: none !important; transition: none !important }
}
