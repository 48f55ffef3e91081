.lesson { display: grid; grid-template-columns: 8rem 1fr; align-items: center; gap: 1rem }
.lesson svg { width: 100% }

ul { display: grid; gap: 0.5rem; margin: 0; padding: 0; list-style: none }
li { margin: 0 }
li b { white-space: nowrap }

.cold { color: light-dark(#1667a8, #7cc4ff) }
.hot { color: light-dark(#bd2f1c, #ff9c8f) }

rect { stroke: #aab4bd; stroke-width: 4 }
circle { fill: #fdd8f4; stroke: var(--brass); stroke-width: 4 }
text { font: bold 21px var(--font-sans); text-anchor: middle }
.working-out { fill: var(--foreground); font-size: 18px }

.link { justify-self: start }

header { display: flex; align-items: center; justify-content: space-between }
header h2 { margin: 0; font: bold 1.25rem var(--font-heading) }
