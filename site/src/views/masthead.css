header {
  display: flex;
  flex-wrap: wrap;
  align-items: center;
  gap: 0.25rem 1rem;
  margin-bottom: 0.75rem;
}

h1 {
  display: flex;
  align-items: center;
  gap: 0.4em;
  margin: 0 auto 0 0;
  font-size: clamp(1.05rem, 2.2vw, 1.6rem);
}
h1 :global(svg) { color: var(--primary-text) }

.building { display: grid; justify-items: center; line-height: 1.2 }
.pips { color: #cd8450; font-size: 0.6rem; letter-spacing: 0.15em }

.house-number, label { display: flex; align-items: center; gap: 0.25rem }
input { width: 3.5rem; padding-inline: 0; text-align: center; appearance: textfield }
input::-webkit-inner-spin-button { display: none }

/* On a phone, the buildings and the number share one row under the title. */
@media (width < 32rem) {
  header { justify-content: space-between; gap: 0.25rem; padding-inline: 0.25rem; margin-bottom: 0.5rem }
  h1 { width: 100%; font-size: 1.2rem }
  .buildings { gap: 0.625rem }
  .building { font-size: 0.85rem }
  .house-number { gap: 0 }
  .house-number button { width: 1.875rem; min-width: 0 }
  input { width: 2.75rem }
}
