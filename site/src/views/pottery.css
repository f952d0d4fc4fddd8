.paints { position: absolute; width: 0; height: 0 }
.portrait { display: block; flex: none; height: auto; overflow: visible }

path { fill-rule: evenodd }

.body {
  fill: var(--glaze);
  stroke: var(--pot-edge, light-dark(#3a241866, #ffe9cf66));
  stroke-width: 2.5;
  stroke-linejoin: round;
}

.bloom-stop { stop-color: var(--bloom) }
.crystals { stroke: #fff8e0aa; stroke-width: 3.5; stroke-linecap: round }
.cracks { fill: none; stroke: #17100d; stroke-width: 2.5 }
.underfired { fill: #e6ddd0; opacity: 0.55 }
.overfired { fill: #54493d; opacity: 0.6 }
.ruined { opacity: 0.85 }
