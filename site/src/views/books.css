.books { width: 60rem; max-width: 96vw }
p { margin-top: 0.75rem; font-size: 0.82rem }
footer { display: flex; justify-content: end; gap: 0.5rem }
