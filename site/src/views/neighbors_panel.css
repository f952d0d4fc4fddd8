.note { font-size: 0.82rem; line-height: 1.35 }
ul.bare-list { display: grid; gap: 0.5rem; margin-top: 0.6rem }
ul + .note { margin-top: 0.6rem }

li {
  display: grid;
  grid-template-columns: 3.75rem minmax(0, 1fr);
  gap: 0.35rem 0.6rem;
  margin: 0;
  padding: 0.55rem 0.6rem;
  border: 1px solid var(--rule);
  border-radius: 10px;
  font-size: 0.8rem;
  line-height: 1.35;
}

h3 { font-size: 1rem }
.picture { grid-row: span 2; display: flex; align-items: center; justify-content: center; font-size: 2.2rem }
.picture :global(svg) { max-width: 100% }

.offer .picture { grid-row: auto }
.taking { grid-column: 1 / -1; display: flex; gap: 0.4rem }
.taking select { width: auto; height: auto; min-height: 0; padding-block: 0 }
.taking button { flex: 1 }

.promise { border-color: transparent; background: var(--well) }
.progress { padding-block: 0.335rem; color: var(--primary-text); font-weight: 700 }
.progress span { white-space: nowrap }
.done { color: var(--gain) }
