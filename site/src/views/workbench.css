/* A title may run into Undo's blank edge. If it still won't fit, the toolbar goes under it. */
header { display: flex; flex-wrap: wrap; align-items: center; justify-content: end }
h2 { flex: 1 1 min-content; margin: 0 -0.375rem 0 0 }

.sums { margin: 0; padding: 0; list-style: none }

li {
  display: grid;
  grid-template-columns: 4.5rem 1fr auto;
  align-items: center;
  gap: 0.375rem;
  min-height: 2rem;
  margin: 0;
  border-top: 1px dashed var(--border);
}

label { display: flex; align-items: center; gap: 0.375rem }
label small { flex: 0 0 4.5rem }
input { flex: 1; min-width: 0 }

/* It keeps a line for itself, so that nothing jumps when the player starts to type. */
#note-reading { min-height: 1lh; margin: -0.375rem 0 -0.375rem 4.875rem; font-size: 0.85rem }

small, #note-reading { color: var(--muted-foreground) }
.sum { font-size: 1rem; font-weight: bold }
.leaking .sum { color: light-dark(#bd2f1c, #ff9c8f) }
