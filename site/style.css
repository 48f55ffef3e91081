@import "stet/look";

@palette { color: #0f766e; gray: warm }

:root {
  --radius: 12px;
  --font-sans: ui-rounded, "Nunito", "Segoe UI", "Liberation Sans", system-ui, sans-serif;
  --font-heading: "Iowan Old Style", "Palatino Linotype", Georgia, "DejaVu Serif", serif;

  --sky: light-dark(#fbf3e2, #1a1817);
  --paper: light-dark(#fffdf8, #242120);
  --ink: #2b2a33;
  --brass: #d9a441;
  --cold: hsl(205 80% 52%);
  --hot: hsl(8 80% 56%);
}

html, body { background: var(--sky) }

.panel {
  display: grid;
  grid-template-columns: minmax(0, 1fr);
  gap: 0.625rem;
  padding: 0.875rem 1rem;
  border: 1px solid var(--border);
  border-radius: 1rem;
  background: var(--paper);
  box-shadow: 0 2px 6px #0000000d;
}

.panel > * { margin: 0 }
.panel h2 { font: bold 1.05rem var(--font-heading) }

@media (prefers-reduced-motion: reduce) {
  *, ::before, ::after { animation: none !important; transition: none !important }
}
