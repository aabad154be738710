.export { width: min(46rem, 100vw - 2rem); max-width: none }

/* Pressing a control can set the size and bring a warning. The file gives way, so that no control moves. */
.export[open] { display: flex; flex-direction: column; height: min(44rem, 100dvh - 2rem) }
.parts { flex: 1; display: grid; grid-template: max-content max-content minmax(8rem, 1fr) / minmax(0, 1fr); gap: 0.75rem; min-height: 0; margin: -0.25rem; padding: 0.25rem; overflow-y: auto }
.file { --code-max-height: calc(100cqh - 2.5rem); container-type: size }

footer { display: flex; justify-content: end; gap: 0.5rem; margin-top: 1rem }
.table-size { display: flex; flex-wrap: wrap; align-items: center; gap: 0.5rem }
.alert, .cut-short :is(p, ul) { margin: 0 }
