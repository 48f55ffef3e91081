.page { max-width: 80rem; margin-inline: auto; padding: 0.75rem clamp(0.25rem, 2vw, 1.5rem) }

.table {
  margin: 0;
  padding: 0;
  display: grid;
  grid-template-columns: minmax(0, 1fr) 23.5rem;
  gap: 1.5rem;
  align-items: start;
}
aside { display: flex; flex-direction: column }
aside :global(.panel) { margin-bottom: 0.75rem }

/* The browser would scroll to hold the keypad still, whenever a hint above it changed its height. */
aside:has(:global(.advice)) { overflow-anchor: none }

@media (width < 56rem) {
  .table { grid-template-columns: minmax(0, 40rem); justify-content: center; gap: 0.75rem }

  /* A hint goes just under the board, so that both are on the screen. */
  .news { order: -1 }
}

/* In a low window there's no room under the board, so the panels go beside it, with a hint first. */
@media (48rem <= width < 56rem) and (orientation: landscape) {
  .table { grid-template-columns: minmax(0, 1fr) 21rem }
  aside :global(.panel) { padding-inline: 0.75rem }
  aside :global(.panel h2) { font-size: 0.95rem }
}
