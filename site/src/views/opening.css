.opening { width: fit-content; min-width: min(34rem, 94vw); max-width: min(74rem, 96vw); max-height: 94dvh; padding: 0; border: 0 }

/* The next week is already behind the dialog, and would give the result away. */
.opening::backdrop { background: #150d12e6; backdrop-filter: blur(10px) }

h2 { margin: 0; outline: none; font-size: 1.6rem }

.night {
  display: grid;
  justify-items: center;
  gap: 1.5rem;
  padding: 1.75rem;
  overflow: hidden;
  background: radial-gradient(circle at 50% 58%, #7a2e12, #1b1226 68%);
  color: #ffe9cf;
}

hgroup { margin: 0; padding: 1.1rem 1.25rem 0 }
.triumph { padding-block: 1.5rem; background: linear-gradient(100deg, #fde188, #f9a53a 70%, #e66835); text-align: center }
.triumph h2 { font-size: 2.6rem }
.triumph :is(h2, p) { max-width: none; color: #3a1c08 }

.trust-changes { padding-inline: 1.25rem }
.trust-changes ul { columns: 19rem }
.trust-changes li { margin: 0; font-size: 0.85rem; break-inside: avoid }
.gain { color: var(--gain) }

.racks { padding: 0 1.25rem 0.75rem }
h3 { margin-top: 0.6rem; color: var(--muted-foreground); font-size: 0.9rem }

.rack { display: flex; flex-wrap: wrap; row-gap: 0.5rem }

.rack li {
  display: flex;
  flex-direction: column;
  align-items: center;
  width: 6rem;
  margin: 0;
  font-size: 0.85rem;
  line-height: 1.3;
}

.stand {
  display: flex;
  flex: 1;
  align-items: end;
  justify-content: center;
  width: 100%;
  margin-block: 0.25rem;
  border-bottom: 6px solid var(--plank);
  font-size: 2.3rem;
}

.rack strong { white-space: nowrap }
.grade { padding-inline: 0.3rem; border-radius: 1rem; font-size: 0.7rem; white-space: nowrap }
.grade-prize { background: #ffd766; color: #4a2c00; font-weight: 700 }
.grade-second, .grade-waster, .loss { color: var(--loss) }
small { color: var(--muted-foreground); font-size: 0.7rem }

.reckoning {
  position: sticky;
  bottom: 0;
  display: grid;
  grid-template-columns: minmax(0, 17rem) auto;
  align-items: end;
  justify-content: space-between;
  gap: 1rem;
  padding: 0.75rem 1.25rem;
  background: var(--well);
}

@media (prefers-reduced-motion: no-preference) {
  .rack li { animation: cool 0.7s ease-out backwards }
}

@keyframes cool {
  from { opacity: 0; translate: 0 0.5rem; filter: sepia(1) saturate(5) brightness(1.4) }
}

@media (width < 46rem) {
  .trust-changes, .racks { padding-inline: 0.75rem }
}

/* Beside the button, the accounts would have no room for a label and its sum. */
@media (width < 22rem) {
  .reckoning { grid-template-columns: 100%; gap: 0.5rem }
}
