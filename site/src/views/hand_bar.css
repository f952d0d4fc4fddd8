.hand-bar {
  display: flex;
  align-items: center;
  gap: 0.75rem;
  min-height: 3rem;
  padding: 0.25rem 0.5rem 0.25rem 0.75rem;
  border-radius: 10px;
  background: var(--well);
}

p { flex: 1; font-size: 0.85rem; line-height: 1.3 }
.choices { display: flex; flex: none; gap: 0.5rem }
button[aria-pressed="true"] { background: var(--primary); color: var(--primary-foreground) }

/* Neither the bench nor the buttons may jump when a longer sentence appears. */
@container (width < 44rem) {
  .hand-bar { min-height: 3.9rem }
}

@container (width < 36rem) {
  .hand-bar { flex-direction: column; align-items: stretch; gap: 0.25rem; min-height: 5.25rem }
  p { align-content: center }
  .choices { justify-content: end }
}

@container (width < 31rem) {
  .hand-bar { min-height: 6.5rem }
}

@container (width < 22rem) {
  .hand-bar { min-height: 7.5rem }
}
