.house-cottage { --roof: #c9973f; --glaze: 165 }
.house-guesthouse { --roof: #bd5a43; --glaze: 60 }
.house-hotel { --roof: #3f7f78; --glaze: 200 }
.house-tower { --roof: #77748f; --glaze: 140 }

.grout { fill: light-dark(oklch(0.9 0.03 var(--glaze)), oklch(0.33 0.02 var(--glaze))) }
.tile { fill: light-dark(oklch(0.95 0.025 var(--glaze)), oklch(0.38 0.025 var(--glaze))) }
.dado { fill: oklch(0.62 0.1 var(--glaze) / 0.3) }

.walls { stroke: #7b5b47; stroke-width: 10 }
.floor { fill: #5d4536 }
.chimney { fill: #9a5643 }
.roof { fill: var(--roof) }
.roof, .chimney, .sign rect { stroke: #5d4536; stroke-width: 3; stroke-linejoin: round }

.sign rect { fill: #fffaf0; stroke-width: 2 }
.sign text { font: bold 13px var(--font-heading); fill: var(--ink); text-anchor: middle }
