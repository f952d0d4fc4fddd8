h2 { flex: 1; white-space: nowrap }
.piles { display: grid; grid-template-columns: repeat(auto-fill, minmax(5.9rem, 1fr)); row-gap: 0.25rem }
.bare { padding-block: 2.9rem; text-align: center }

.pile {
  display: grid;
  grid-template-columns: 100%;
  gap: 0;
  width: 100%;
  padding: 0 0 0.25rem;
  border-radius: 8px;
  font-size: 0.78rem;
  line-height: 1.35;
  text-align: center;
  cursor: grab;
  user-select: none;
}

.pile:hover { background: var(--well) }
.pile[aria-pressed="true"] { background: var(--chosen); box-shadow: inset 0 0 0 2px var(--primary) }
.pile small { color: var(--muted-foreground); font-size: 0.72rem }
.pile .owner { color: var(--foreground); font-weight: 700 }
.pile .due { color: var(--loss) }

.stand {
  position: relative;
  display: flex;
  align-items: end;
  justify-content: center;
  height: 4.8rem;
  margin-bottom: 0.25rem;
  border-bottom: 7px solid var(--plank);
  font-size: 2.6rem;
}

.stand :global(svg) { max-height: 4.2rem }
.count { position: absolute; top: 0.7rem; right: 0.7rem; font-size: 0.85rem; font-weight: 700 }

@media (width < 46rem) {
  h2:has(+ button + button) { flex-basis: 100% }
}
