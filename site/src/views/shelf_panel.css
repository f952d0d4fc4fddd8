.shelves { container-type: inline-size; padding-block: 0.25rem 0.6rem }
.shelves :global([role="tab"]) { height: auto; padding-block: 0.4rem }
.shelves :global([role="tabpanel"]) { margin: 0; padding: 0 }
.shelf-tab { display: grid; min-width: 4.4rem; line-height: 1.2; text-align: start }
.shelf-tab small { color: var(--muted-foreground); font-size: 0.72rem; font-weight: 400 }

@media (width < 46rem) {
  .shelves :global([role="tablist"]) { gap: 0; justify-content: space-between }
  .shelf-tab { min-width: 0 }
  .shelf-tab small { font-size: 0.6rem }
}

/* With four or five shelves, each tab has two lines for its count and height, even while it's empty. */
@media (width < 27rem) {
  .crowded { font-size: 0.82rem }
  .crowded small { width: min-content; min-height: 2lh; white-space: normal }
  .crowded small span { white-space: nowrap }
}
