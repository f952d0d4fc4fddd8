@import "stet/look";

@palette { color: #b4481f; gray: warm }

:root {
  --font-heading: "Iowan Old Style", "Palatino Linotype", Palatino, Georgia, "Liberation Serif", serif;
  --paper: light-dark(#f1e6d3, #1b1411);
  --panel: light-dark(#fdf8ee, #2a201b);
  --well: light-dark(#f3e9d7, #3d3029);
  --rule: light-dark(#e0d0b6, #4d3c32);
  --chosen: light-dark(#fbe2c4, #5c3a22);
  --secondary: light-dark(#f8ebd5, #362a23);
  --plank: light-dark(#b98a56, #7d5836);
  --gain: light-dark(#24693b, #86d39c);
  --loss: light-dark(#b3261e, #ff9d8f);
}

html, body { background: var(--paper) }

dialog { --background: var(--panel); --card: var(--panel); --popover: var(--panel); background: var(--panel) }

h1, h2, h3, p { margin: 0 }
h2 { font-family: var(--font-heading); font-size: 1.25rem }

button.small:not(.ghost) { box-shadow: inset 0 0 0 1px var(--rule) }

.panel {
  display: grid;
  grid-template-columns: minmax(0, 1fr);
  align-content: start;
  gap: 0.6rem;
  padding: 0.75rem 0.9rem;
  border: 1px solid var(--rule);
  border-radius: 14px;
  background: var(--panel);
}

.panel-heading {
  display: flex;
  flex-wrap: wrap;
  align-items: center;
  justify-content: space-between;
  gap: 0.25rem 0.75rem;
}

.bare-list { margin: 0; padding: 0; list-style: none }

/* --bloom is the second color that a glaze shows at its best heat. */
.glaze-honey { --glaze: #d6951f; --bloom: #ffe08a }
.glaze-oatmeal { --glaze: #dfcda6; --bloom: #a8683a }
.glaze-cobalt { --glaze: #2a4fb0; --bloom: #8fd0ff }
.glaze-celadon { --glaze: #72b096; --bloom: #dbfff0 }
.glaze-tenmoku { --glaze: #42291c; --bloom: #d9782a }
.glaze-oxblood { --glaze: #a3162b; --bloom: #f3c6e2 }
