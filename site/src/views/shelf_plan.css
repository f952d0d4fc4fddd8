#shelf { display: block; width: 100%; border-radius: 16px; user-select: none }
.soot { fill: #1f1210 }
.log { fill: #7a4322 }
.corner { fill: #fff3df; stroke: #3a1f16; stroke-width: 4; stroke-linejoin: round; paint-order: stroke; font-size: 14px; font-weight: 700 }

.standing { cursor: grab; outline: none }
.holding, .holding .standing { cursor: grabbing }
.choosing, .choosing .lifted { cursor: default }
.choosing .standing:not(.lifted) { cursor: pointer }
.lifted { opacity: 0.35 }

#shelf:not(.holding) .standing:hover,
.choosing .standing:not(.lifted):hover,
.standing:focus-visible { --reach-edge: #fff; --reach-width: 5 }

.held { --reach-edge: #fff; --reach-width: 3; opacity: 0.88; pointer-events: none }
.held :global(.reach) { stroke-dasharray: 9 6 }
.misfit { --reach-edge: #ff6a55; --reach-fill: #ff3b2877 }
.refusal { fill: #fff; font-size: 16px; font-weight: 700; text-anchor: middle }
