.paints { position: absolute; width: 0; height: 0 }
.portrait { display: block; flex: none; height: auto; overflow: visible }

path { fill-rule: evenodd }

.body {
  fill: var(--glaze);
  stroke: light-dark(#3a241866, #ffe9cf66);
  stroke-width: 2.5;
  stroke-linejoin: round;
}
