header { display: flex; flex-wrap: wrap; align-items: center; gap: 0.5rem 0.75rem; padding-block: 0.6rem }
hgroup { display: block; flex: 1; min-width: min-content }
h1 { font-size: 1.6rem; line-height: 1.1; white-space: nowrap }
hgroup p { margin: 0; color: var(--muted-foreground); font-size: 0.82rem }

dl { display: flex; gap: 1.75rem; margin: 0 1rem 0 0 }
dl div { display: block }
dt { color: var(--muted-foreground); font-size: 0.72rem }
dd { margin: 0; font: 700 1.35rem/1.15 var(--font-heading); white-space: nowrap }
.tools { display: flex }
.owing { color: var(--loss) }

@media (width < 66rem) {
  hgroup p { display: none }
}

@media (width < 46rem) {
  h1 { font-size: 1.35rem }
  dl { order: 1; justify-content: space-between; width: 100%; margin: 0 }
}

/* This leaves room for the title and the tools on one row. If they still don't fit, the tools wrap. */
@media (width < 23.5rem) {
  header { column-gap: 0.25rem }
  header > img { display: none }
  h1 { font-size: 1.2rem }
}
