@import "stet/look";

@palette { color: #0f766e; gray: warm }

:root {
  --radius: 12px;
  --font-sans: ui-rounded, "Nunito", "Segoe UI", "Liberation Sans", system-ui, sans-serif;
  --font-heading: "Iowan Old Style", "Palatino Linotype", Georgia, "DejaVu Serif", serif;

  --sky: light-dark(#fbf3e2, #141c26);
  --paper: light-dark(#fffdf8, #1e2935);
  --ink: #2b2a33;
  --brass: #d9a441;
  --cold: hsl(205 80% 52%);
  --hot: hsl(8 80% 56%);
}

html, body { background: var(--sky) }

@media (prefers-reduced-motion: reduce) {
  *, ::before, ::after { animation: none !important; transition: none !important }
}
