.pipe-narrow { --bore: 5px }
.pipe-wide { --bore: 16px }

.glow { stroke: light-dark(#ffd83d, #d8b52c); stroke-width: calc(var(--bore) + 17px) }
.outline { stroke: light-dark(#6b3d22, #1c120c); stroke-width: calc(var(--bore) + 8px) }
.copper { stroke: #cd8450; stroke-width: calc(var(--bore) + 5px) }
.bore { stroke-width: var(--bore) }
.dry { stroke: #ebb98d }

.collar circle { fill: #fff3dc; stroke: #6b3d22; stroke-width: 1.5 }
.collar text { font: bold 13px var(--font-sans); fill: var(--ink); text-anchor: middle }

.supply { stroke-width: 6; stroke-linecap: round; transition: opacity 0.3s }
.hot { stroke: var(--hot) }
.cold { stroke: var(--cold) }
.shut { opacity: 0.15 }

.current {
  stroke: #fffc;
  stroke-width: calc(var(--bore) * 0.3 + 2px);
  stroke-linecap: round;
  stroke-dasharray: 3 13;
  animation: run 0.4s linear infinite;
}

@keyframes run {
  to { stroke-dashoffset: -16 }
}
