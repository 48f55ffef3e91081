.skin, .hair, .chrome, .enamel, .feet {
  stroke: var(--ink);
  stroke-width: 1.6;
  stroke-linejoin: round;
}

.chrome { fill: #c3ccd4 }
.enamel { fill: #fffefb }
.feet { fill: var(--brass) }
.foam { fill: white; stroke: #9cc3d5 }
.icicles { fill: #e3f4ff; stroke: #4d9fd8; stroke-linejoin: round }

.face {
  fill: none;
  stroke: var(--ink);
  stroke-width: 2.4;
  stroke-linecap: round;
  stroke-linejoin: round;
}
.white { fill: white; stroke-width: 1.2 }
.mouth { fill: #7d1f28; stroke-width: 1.4 }

.cry, .caption { font: bold 14px var(--font-sans); text-anchor: middle }
.cry {
  fill: light-dark(var(--tone), color-mix(in srgb, var(--tone), white 55%));
  font-style: italic;
}
.caption { fill: var(--tone) }

.shivering { --tone: #1667a8 }
.shivering .flush { fill: #84bfff; opacity: 0.55 }
.shivering .person { animation: shiver 2.6s calc(var(--stagger) * -0.7s) infinite }

.scalded { --tone: #bd2f1c }
.scalded .flush { fill: #ff3a28; opacity: 0.3 }
.scalded .person { animation: hop 2.2s calc(var(--stagger) * -0.5s) infinite }

.singing { --tone: #1c7a45 }
.singing .flush { opacity: 0 }
.singing .person {
  transform-origin: 0 150px;
  animation: sway 0.9s calc(var(--stagger) * -0.2s) ease-in-out infinite alternate;
}

.mixer { stroke: var(--ink) }
.hot { fill: var(--hot) }
.cold { fill: var(--cold) }
.spray {
  stroke: #49b6ee;
  stroke-width: 2.8;
  stroke-linecap: round;
  stroke-dasharray: 8 7;
  animation: pour 0.25s linear infinite;
}
.scalded .spray { stroke: var(--hot) }
.bubbles {
  fill: #fff8;
  stroke: #6dbbe0;
  animation: rise 2.4s calc(var(--stagger) * -0.6s) linear infinite;
}

.steam {
  fill: none;
  stroke: light-dark(#b98f88, #e8d5d2);
  stroke-width: 2.5;
  stroke-linecap: round;
  animation: rise 2.4s calc(var(--stagger) * -0.6s) linear infinite;
}

@keyframes shiver {
  3%, 9%, 15%, 21%, 27% { translate: -1.3px }
  6%, 12%, 18%, 24%, 30% { translate: 1.3px }
  33% { translate: 0 }
}

@keyframes sway {
  from { rotate: -5deg }
  to { rotate: 5deg }
}

@keyframes pour {
  to { stroke-dashoffset: -15 }
}

@keyframes hop {
  8%, 24% { translate: 0 -4px }
  16%, 32% { translate: 0 }
}

@keyframes rise {
  from { translate: 0 8px; opacity: 0 }
  40% { opacity: 1 }
  to { translate: 0 -10px; opacity: 0 }
}
