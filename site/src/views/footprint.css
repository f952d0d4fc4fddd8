.reach { fill: var(--reach-fill, #fff6e555); stroke: var(--reach-edge, #fff6e5cc); stroke-width: var(--reach-width, 1.5) }
.shadow { fill: #0004 }
.limbs { stroke: color-mix(in srgb, var(--glaze), #000 15%); stroke-width: 12; stroke-linecap: round }
.body { fill: var(--glaze); stroke: #0005 }
.mouth { fill: color-mix(in srgb, var(--glaze), #140a06 58%); stroke: #fff5; stroke-width: 1.5 }

text { fill: #fff; text-anchor: middle }
.verdict { font-size: 18px; font-weight: 700 }
.prize { fill: #ffdf70 }
.second, .waster { fill: #ffb0a3 }
.heat { font-size: 16px }
.tag { fill: #fffaf0; stroke: #0006 }
.owner { fill: #3a2418; font-size: 16px; font-weight: 700 }
