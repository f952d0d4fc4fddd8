section { margin-top: 0.9rem; font-size: 0.82rem; line-height: 1.35 }
h3 { margin-bottom: 0.25rem; font-size: 1rem }
p { margin-top: 0.25rem }

li {
  display: grid;
  grid-template-columns: 3.2rem 3.8rem auto 1fr;
  align-items: center;
  margin: 0;
  padding-block: 0.25rem;
  border-top: 1px solid var(--rule);
}

.figure { font-weight: 700; font-variant-numeric: tabular-nums }
.fees { text-align: end }
.gain { color: var(--gain) }
.loss { color: var(--loss) }
