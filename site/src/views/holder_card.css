.holder-card {
  position: absolute;
  top: 80px;
  right: 12px;
  display: grid;
  gap: 6px;
  min-width: 13.5rem;
  padding: 6px 8px 10px 12px;
  border: 1px solid #ffffff1f;
  border-radius: 12px;
  background: #11172ae8;
  font-size: 0.85rem;
}

header { display: flex; align-items: center; justify-content: space-between }
h2 { display: flex; align-items: center; gap: 8px; margin: 0; font-size: 0.95rem }
p { margin: 0 }
ul { max-height: 10rem; margin: 0; padding: 0 4px 0 0; overflow: auto; list-style: none; font-variant-numeric: tabular-nums }
li { display: flex; align-items: baseline; gap: 6px; margin: 0; white-space: nowrap }
li b { width: 2.1em }
li small { margin-inline-start: auto; color: #a7b2d6 }
.fit-usable small { color: var(--channel) }
.fit-too_close small { color: #ff8f9d }
footer { display: flex; gap: 4px }
footer button { flex: 1 1 auto; padding-inline: 6px }

@media (max-width: 900px) {
  .holder-card { position: static; width: auto; margin: 0 12px 12px }
}
