.cover { gap: 0.3rem; color: var(--muted-foreground); font-size: 0.8rem; font-weight: 400 }
progress { width: 100% }
button { height: 2.75rem; font-size: 1rem }
.primary { font-weight: 700 }

.tally { display: flex; flex-wrap: wrap; gap: 0.25rem }
.tally li { margin: 0 }
