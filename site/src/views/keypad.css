.keypad {
  display: grid;
  grid-template: repeat(2, 2.75rem) / repeat(10, 1fr) 3rem;
  gap: 0.375rem;
  margin: 0;
  padding: 0;
  border: 0;
}

button {
  grid-column: span 2;
  width: 100%;
  min-width: 0;
  height: 100%;
  padding: 0;
  font-size: 1.15rem;
  font-weight: bold;
  touch-action: manipulation;
}

.erase { grid-area: 1 / 11 / span 2 / auto }

.inlet-key {
  grid-area: span 2 / span 5;
  border: 2px solid var(--water);
  background: color-mix(in srgb, var(--water) 12%, transparent);
}
.inlet-key[aria-pressed="true"] {
  background: color-mix(in srgb, var(--water), black 22%);
  color: white;
}
.cold { --water: var(--cold) }
.hot { --water: var(--hot) }

/* This is as tall as the keypad, so that nothing jumps when it takes its place. */
.prompt {
  display: grid;
  align-items: center;
  min-height: 5.875rem;
  padding: 0 1rem;
  border-radius: var(--radius);
  background: var(--muted);
  text-align: center;
}
