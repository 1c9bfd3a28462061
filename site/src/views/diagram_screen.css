.sheet { overflow: hidden; border: 1px solid var(--border); border-radius: 12px; background: white }
.sheet :global(#diagram) { display: block; width: 100%; height: auto }

@media print {
  header { display: none }
  .sheet { border: 0 }
  .sheet :global(button) { display: none }
}
