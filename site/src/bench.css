.bench { display: grid; gap: 0.5rem; align-content: start }
h3 { display: flex; gap: 0.7rem; align-items: baseline; margin: 0 0 0.3rem; font: 700 0.75rem var(--font-sans); letter-spacing: 0.12em; text-transform: uppercase }
h3 small { font-size: 0.78rem; font-weight: 400; letter-spacing: 0; text-transform: none; color: var(--faint) }

section :global(.sortable) { display: flex; flex-wrap: wrap; gap: 0.35rem; min-height: 4.9rem; margin: 0; padding: 0; border-radius: var(--radius) }
section :global(.sortable:not(:has(li))) { outline: 1px dashed var(--edge); outline-offset: -1px }
section :global(.sortable-row) { position: relative; display: block; width: calc((100% - 2.9rem) / 9); min-width: 4.2rem; max-width: 6.2rem; height: 4.9rem; padding: 0; background: var(--panel); border: 1px solid var(--edge) }
section :global(.sortable-row:hover) { border-color: var(--faint) }
.arch-row :global(.sortable-row) { background: #22376e }

section :global(.sortable-handle), .take-out { position: absolute; top: 0; z-index: 1; display: grid; place-items: center; width: min(1.6rem, 50%); height: 1.5rem; min-width: 0; min-height: 0; margin: 0; padding: 0; color: var(--faint) }
section :global(.sortable-handle) { left: 0; padding: 0.2rem 0.45rem }
.take-out { right: 0 }
.take-out:hover { color: color-mix(in srgb, var(--blame) 60%, white) }

.wedge-card { display: grid; align-content: end; justify-items: center; gap: 0.1rem; width: 100%; height: 100%; padding: 0 0 0.25rem; border-inline: 3px solid transparent; border-radius: inherit; cursor: pointer }
.hinged-before { border-left-color: var(--blame) }
.hinged-after { border-right-color: var(--blame) }

/* A nudge's mark is a dashed frame and an arrowhead, where a hinge's is a bar down one side. */
.nudged::before { content: ""; position: absolute; inset: -1px; border: 2px dashed var(--nudge); border-radius: inherit }
.nudged::after { content: ""; position: absolute; top: 0; left: calc(50% - 0.45rem); width: 0.9rem; height: 0.7rem; background: var(--nudge); clip-path: polygon(0 0, 100% 0, 50% 100%) }

.wedge-card svg { width: 100%; height: auto; overflow: visible }
.wedge-card text { fill: #2c4d7c; font-size: 22px; font-weight: 700; text-anchor: middle; dominant-baseline: central }
.size { font-size: 0.75rem; color: var(--faint); white-space: nowrap }
.size b { font-size: 0.9rem; color: var(--ink) }
[aria-pressed=true] .size b { color: var(--amber) }

@variant narrow {
  section :global(.sortable) { min-height: 4.2rem }
  section :global(.sortable-row) { width: calc((100% - 1.4rem) / 5); min-width: 0; max-width: 5.8rem; height: 4.2rem }
  .size { font-size: 0.62rem }
  .size b { font-size: 0.76rem }
}

/* On a phone on its side, each row has room for nine cards, and its name is at its left. */
@variant sideways {
  .bench { gap: 0.25rem }
  section { display: grid; grid-template-columns: auto minmax(0, 1fr); gap: 0.2rem }
  h3 { justify-content: center; margin: 0; font-size: 0.65rem; writing-mode: vertical-rl; rotate: 180deg; align-items: center }
  h3 small { display: none }
  section :global(.sortable) { flex-wrap: nowrap; gap: 0.2rem; min-height: 3.4rem }
  section :global(.sortable-row) { width: calc((100% - 1.6rem) / 9); min-width: 0; max-width: 5.8rem; height: 3.4rem }
  .wedge-card { gap: 0; padding-bottom: 0.1rem }
  .wedge-card svg { max-height: 1.3rem }
  .size { font-size: 0.6rem; line-height: 1.2 }
  .size b { font-size: 0.7rem }
}
