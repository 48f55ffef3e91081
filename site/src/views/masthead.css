header { display: flex; flex-wrap: wrap; align-items: center; gap: 0.25rem 1rem; margin-bottom: 0.75rem }

h1 { display: flex; align-items: center; gap: 0.4em; margin: 0 auto 0 0; font-size: clamp(1.05rem, 2.2vw, 1.6rem) }
h1 :global(svg) { color: var(--primary-text) }

.building { display: grid; justify-items: center; line-height: 1.2 }
.pips { color: #cd8450; font-size: 0.6rem; letter-spacing: 0.15em }

.house-number, label { display: flex; align-items: center; gap: 0.25rem }
input { width: 3.5rem; padding-inline: 0; text-align: center }
