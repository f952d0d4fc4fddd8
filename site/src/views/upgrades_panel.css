ul { display: grid; gap: 0.5rem }

li {
  display: grid;
  grid-template-columns: auto minmax(0, 1fr);
  gap: 0.4rem 0.7rem;
  margin: 0;
  padding: 0.6rem;
  border: 1px solid var(--rule);
  border-radius: 10px;
  font-size: 0.8rem;
  line-height: 1.35;
}

h3 { font-size: 1rem }

.emblem {
  grid-row: span 2;
  display: grid;
  place-items: center;
  width: 2.5rem;
  height: 2.5rem;
  border-radius: 50%;
  background: var(--chosen);
  color: var(--primary-text);
  font-size: 1.2rem;
}
