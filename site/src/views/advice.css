.advice { position: relative; border-color: #e0b93a; background: light-dark(#fff8d9, #302c1b) }

/* The page scrolls to this, which covers as much of the hint as fits in the window, from its top. */
.scroll-marker { position: absolute; inset: -1px 0; max-height: 100dvh; pointer-events: none }

.close { position: absolute; top: 0.5rem; right: 0.5rem }
.primary { justify-self: start }

small { color: var(--muted-foreground); font: 0.85rem var(--font-sans) }

.working {
  padding: 0.125rem 0.75rem;
  border-left: 3px solid #e0b93a;
  font-size: 1.05rem;
  font-weight: bold;
}
