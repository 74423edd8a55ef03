.route { width: min(46rem, 100vw - 1.5rem); max-width: none }
ol { display: grid; grid-template-columns: repeat(auto-fill, minmax(min(18rem, 100%), 1fr)); gap: 0.5rem; margin: 0.8rem 0 0; padding: 0; list-style: none }
li { margin: 0 }
li button { display: flex; gap: 0.8rem; align-items: center; width: 100%; padding: 0.7rem 0.9rem; text-align: start; background: var(--night); border: 1px solid var(--edge); border-radius: var(--radius) }
li button:hover { border-color: var(--faint) }
li button[aria-current] { border-color: var(--amber) }
small { color: var(--faint) }
.stop-number { min-width: 1.2rem; font: 600 1.6rem var(--font-heading); color: var(--faint) }
.stop-name { display: grid; flex: 1 }
.stop-score { display: grid; justify-items: end }

.star-row { display: inline-flex; gap: 0.1em; color: #7187bd }
.star-row > span { display: flex }
.earned { color: var(--amber) }
.earned :global(svg) { fill: currentColor }
