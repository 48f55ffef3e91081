/* --unit is one unit of the drawing. On a phone, a dial shrinks less than the drawing does. */
.dial {
  position: absolute;
  left: calc(var(--x) * var(--unit));
  top: calc(var(--y) * var(--unit));
  translate: -50% -50%;
  display: grid;
  place-content: center;
  justify-items: center;
  gap: 0;
  width: 2.8em;
  height: 2.8em;
  min-width: 0;
  min-height: 0;
  padding: 0;
  border: 0.18em solid var(--brass);
  border-radius: 50%;
  box-shadow: 0 0 0 0.08em #6b3d22, 0 0.2em 0.3em #0004;
  background: #fffdf8;
  color: var(--ink);
  font: bold max(12px, 20 * var(--unit)) / 1 var(--font-sans);
  cursor: pointer;
  touch-action: manipulation;
}

.filled { background: hsl(var(--hue) 90% 92%); color: hsl(var(--hue) 70% 27%) }
.metered { background: hsl(var(--hue) 45% 22%); color: white }
.inlet { border-color: #aab4bd; border-radius: 28% }
.inlet.filled { background: hsl(var(--hue) 75% 42%); color: white }

.unknown { color: #8d867b; font-weight: normal }
.word { font-size: 0.5em; letter-spacing: 0.06em; text-transform: uppercase }

.letter, .gauge {
  position: absolute;
  top: 50%;
  translate: 0 -50%;
  display: grid;
  place-content: center;
  width: 1.5em;
  height: 1.5em;
  border-radius: 50%;
  font-size: max(10px, 0.62em);
}

/* An upright pipe's collar is level with the dials beside it, so the letter goes on top. */
.letter {
  top: -0.2em;
  left: calc(50% - 0.7em);
  width: 1.4em;
  height: 1.4em;
  background: var(--ink);
  color: white;
  box-shadow: 0 0 0 1px #fff9;
}
.gauge {
  right: -1.4em;
  height: 2.1em;
  border-radius: 1em;
  background: white;
  color: #c4281c;
  box-shadow: 0 0 0 0.12em #6b3d22;
}
.gauge :global(svg) { width: 1.5em; height: 1.5em }

/* This widens the target for a finger. */
.dial::before { content: ""; position: absolute; inset: -0.4em }

.dial:hover { scale: 1.05 }
.dial:focus-visible { outline: 1px dotted var(--foreground) }
.dial[aria-current], .finished:focus-visible {
  outline: 0.2em solid light-dark(#0f766e, #5eead4);
  outline-offset: 0.18em;
}

.leaking { border-color: #e0301e; border-style: dashed }
.drip {
  position: absolute;
  right: -0.7em;
  bottom: -0.6em;
  color: #e0301e;
  animation: drip 1.2s ease-in infinite;
}
.drip :global(svg) { fill: #ffd0c9 }

@keyframes drip {
  60% { opacity: 1 }
  to { translate: 0 0.6em; opacity: 0 }
}

.unknown:has(+ .tag) { opacity: 0 }

.tag {
  position: absolute;
  top: 50%;
  left: 50%;
  translate: -50% -50%;
  width: 3.3em;
  font-size: max(9px, 0.68em);
  line-height: 1.05;
  text-align: center;
  white-space: normal;
  overflow-wrap: anywhere;
}

.note { color: #55505c; font-style: italic }
.jotting { display: -webkit-box; -webkit-box-orient: vertical; -webkit-line-clamp: 2; overflow: hidden }
.dial:has(.finding) { background: #ffe169 }

/* layout.stet spreads the rows out at this same width, so change the two together. */
@media (max-width: 512px) {
  /* A note fills its dial from side to side, so the letter stays above it. */
  .letter { top: -0.35em; left: calc(50% - 0.675em); width: 1.35em; height: 1.35em }

  /* An inlet has no note, and a letter on top would hide its supplies. */
  .inlet .letter { top: 20%; left: -0.95em }
  .gauge { top: 85%; right: -0.9em; scale: 0.75 }
}
