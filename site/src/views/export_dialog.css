footer { display: flex; flex-wrap: wrap; gap: 0.5rem }
footer select { width: auto; margin-inline-end: auto }
.by-hand { color: var(--hand) }
