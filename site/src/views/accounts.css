dl { display: grid; grid-template-columns: 100%; gap: 0.1rem; margin: 0; font-size: 0.88rem }
div { display: flex; justify-content: space-between; gap: 1rem }
dt, dd { margin: 0; color: inherit; font: inherit }
dd { font-variant-numeric: tabular-nums; white-space: nowrap }

.total { margin-top: 0.2rem; padding-top: 0.25rem; border-top: 1px solid var(--rule); color: var(--gain); font: 700 1.25rem var(--font-heading) }
.loss { color: var(--loss) }
