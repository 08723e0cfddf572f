ul { display: grid; gap: 0.4rem; max-height: 40vh; margin: 0; padding: 0; overflow-y: auto; list-style: none }
li { margin: 0; overflow-wrap: anywhere }
h2, p { margin: 0 }
