.toolbar { display: flex; flex-wrap: wrap; align-items: center; gap: 8px; padding: 12px 12px 0 }
.finder { width: 9rem; margin-inline-start: auto }

@media (max-width: 560px) {
  .segmented { flex: 1 0 100% }
  .segmented button { flex: 1 1 auto; padding-inline: 6px }
  .finder { flex: 1 }
}
