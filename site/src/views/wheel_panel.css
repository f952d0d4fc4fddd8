.wheel { display: grid; gap: 0.65rem }
#market { padding: 0.5rem 0.75rem; border-radius: 10px; background: var(--well); font-size: 0.85rem; line-height: 1.35 }

.choices { display: grid; grid-template-columns: repeat(3, minmax(0, 1fr)); gap: 0.35rem }

.choice {
  display: grid;
  grid-template-columns: 100%;
  justify-items: center;
  gap: 0;
  padding: 0.35rem 0;
  border: 1px solid var(--rule);
  border-radius: 10px;
  font-size: 0.83rem;
  line-height: 1.3;
}

.choice:hover { background: var(--well) }
.choice[aria-pressed="true"] { border-color: var(--primary); background: var(--chosen); box-shadow: 0 0 0 1px var(--primary) }
.choice small { color: var(--muted-foreground); font-size: 0.7rem }
.choice .glut { color: var(--loss); font-weight: 700 }

.picture { display: flex; align-items: end; height: 3.4rem; margin-bottom: 0.2rem; font-size: 1.9rem }
.picture :global(svg) { max-height: 100% }

.swatch::before {
  content: "";
  display: inline-block;
  width: 0.8rem;
  height: 0.8rem;
  margin-inline-end: 0.3rem;
  border-radius: 50%;
  background: radial-gradient(circle at 30% 25%, var(--bloom), var(--glaze) 50%);
  box-shadow: 0 0 0 1px #8886;
  vertical-align: -0.1rem;
}

.supplies { display: grid; gap: 0.25rem; font-size: 0.88rem }
.supplies li { display: flex; align-items: center; justify-content: space-between; min-height: 1.75rem; margin: 0 }
.supplies button, progress { width: 8.75rem }

.throw:enabled { border-color: transparent; background: var(--foreground); color: var(--panel) }
#recipe { display: grid; color: var(--muted-foreground); font-size: 0.8rem; text-align: center }
#recipe strong { color: var(--loss) }
