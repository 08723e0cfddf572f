.export { width: min(46rem, 100vw - 1.5rem); max-width: none }
header { display: flex; align-items: center; justify-content: space-between }
h2 { margin: 0 }
footer { display: flex; flex-wrap: wrap; gap: 0.5rem }
footer select { width: auto; margin-inline-end: auto }
.by-hand { color: var(--hand) }
