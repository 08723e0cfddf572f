ul { display: grid; grid-template-columns: minmax(0, 1fr); gap: 0.4rem; max-height: 40vh; margin: 0; padding: 0; overflow-y: auto; list-style: none }
li { margin: 0 }
b { display: inline-block; max-width: 50%; overflow: hidden; text-overflow: ellipsis; vertical-align: bottom; white-space: nowrap }
h2, p { margin: 0 }
