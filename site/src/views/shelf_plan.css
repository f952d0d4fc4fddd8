#shelf { display: block; width: 100%; border-radius: 16px; user-select: none }
.soot { fill: #1f1210 }
.log { fill: #7a4322 }
.corner { fill: #fff3df; stroke: #3a1f16; stroke-width: 4; stroke-linejoin: round; paint-order: stroke; font-size: 12px; font-weight: 700 }
