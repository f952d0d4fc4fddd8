/* Only the list scrolls, so the sums and the buttons stay in reach however long it is. */
.question[open] { display: flex; flex-direction: column; gap: 0.75rem; width: 28rem; max-width: 94vw; max-height: 94dvh }
.question > :is(h2, ul, dl, footer) { margin: 0 }

/* A shadow shows that there's more below, until the end of the list covers it. */
ul {
  overflow-y: auto;
  border-block: 1px solid var(--rule);
  background:
    linear-gradient(var(--panel) 0 0) bottom / 100% 2rem no-repeat local,
    linear-gradient(transparent, var(--rule)) bottom / 100% 1.75rem no-repeat;
}

li {
  display: grid;
  grid-template: auto auto / minmax(0, 1fr) auto;
  grid-auto-flow: column;
  gap: 0.1rem 0.75rem;
  margin: 0;
  padding-block: 0.45rem;
  font-size: 0.88rem;
}

li + li { border-top: 1px solid var(--rule) }
.badge, .price { justify-self: end }

dl { display: grid; grid-template-columns: 100%; gap: 0.1rem; font-weight: 700 }
dl div { display: flex; justify-content: space-between; gap: 1rem }
dt, dd { margin: 0; color: inherit; font: inherit }
dd { white-space: nowrap }
.owed { color: var(--loss) }

footer { display: flex; flex-wrap: wrap; justify-content: end; gap: 0.5rem }
