.export { --code-max-height: min(22rem, 42vh); width: min(46rem, 100vw - 2rem); max-width: none }
footer { display: flex; justify-content: end; gap: 0.5rem; margin-top: 1rem }
.table-size { display: flex; flex-wrap: wrap; align-items: center; gap: 0.5rem }
