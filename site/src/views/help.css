.help { width: min(44rem, 100vw - 2rem); max-width: none }
h2 { outline: none }
ul { display: grid; gap: 0.6rem; margin: 0 0 1.2rem; padding: 0; list-style: none }
footer { display: flex; justify-content: end }
