/* On a phone, the candidates come between the latest round and the earlier ones. */
.board { display: grid; gap: 1rem; align-items: start }

@media (min-width: 52rem) {
  .board { grid-template-columns: minmax(0, 3fr) minmax(0, 2fr); grid-template-rows: auto 1fr }
  .suspects { grid-area: 1 / 2 / span 2; position: sticky; top: 4.5rem }
}
