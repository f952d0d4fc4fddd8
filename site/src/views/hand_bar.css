.hand-bar {
  display: flex;
  align-items: center;
  gap: 0.75rem;
  min-height: 3rem;
  padding: 0.25rem 0.5rem 0.25rem 0.75rem;
  border-radius: 10px;
  background: var(--well);
}

p { flex: 1; font-size: 0.85rem; line-height: 1.3 }
button { flex: none }

/* The bench mustn't jump when a longer sentence appears. */
@media (width < 46rem) {
  .hand-bar { min-height: 5.25rem }
}
