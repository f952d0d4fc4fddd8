/* The shelf grows with the width, so a short window limits that to keep the bench in sight. */
.studio { max-width: clamp(72rem, 160dvh, 100rem); margin-inline: auto; padding: 0 1rem 0.75rem; outline: none }

main {
  display: grid;
  grid-template: "workshop packing firing" / 20rem minmax(0, 1fr) 18rem;
  align-items: start;
  gap: 0.75rem;
}

main > div { display: grid; grid-template-columns: minmax(0, 1fr); gap: 0.75rem }
.workshop { grid-area: workshop }
.packing { grid-area: packing }
.firing { grid-area: firing }

@media (width < 70rem) {
  main { grid-template: "workshop packing" auto "workshop firing" 1fr / 20rem minmax(0, 1fr) }
}

@media (width < 46rem) {
  .studio { padding-inline: 0.5rem }
  main { grid-template: "packing" "workshop" "firing" / minmax(0, 1fr) }
}

.alert { margin-bottom: 0.75rem }

/* On a phone, a toast would cover the buttons of the question before a firing. */
.hushed :global(.toast:not([data-kind="error"])) { display: none }
