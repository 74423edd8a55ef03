.panel { display: flex; flex-direction: column; gap: 0.4rem }
.checks { display: grid; grid-template-columns: 1fr 1fr; gap: 0.5rem; margin: 0 }
.checks > div { padding: 0.5rem 0.7rem; background: var(--panel); border: 1px solid var(--edge); border-radius: var(--radius) }
.checks dt { display: flex; justify-content: space-between; font-size: 0.75rem; font-weight: 700; letter-spacing: 0.12em; text-transform: uppercase; color: var(--ink) }
.checks dd { display: grid; margin: 0 }
.checks b { font: 600 1.6rem/1.2 var(--font-heading); color: var(--amber) }
.checks small { color: var(--faint) }
.checks > .met { border-color: var(--mint) }
.met b, .met dt { color: var(--mint) }
.advice { flex: 1 0 auto; min-height: 2.7em; margin: 0; line-height: 1.35 }
.buttons { display: flex; gap: 0.5rem }
.buttons > :last-child { flex: 1 }
.buttons button { min-height: 2.5rem; font-size: 1rem; font-weight: 700 }
.buttons:has(> :nth-child(3)) > * { flex: auto; padding-inline: 0.4rem; line-height: 1; white-space: normal }
.buttons .primary:disabled { color: var(--faint); background: var(--panel); opacity: 0.7 }
.verdict { display: flex; align-items: center; justify-content: space-between; margin: 0; font: 600 1.35rem/1.2 var(--font-heading) }

/* The panel keeps one height, so that the picture doesn't jump when a crossing starts. */
@variant wide {
  .panel { min-height: 13.2rem }
}

@variant narrow {
  .checks dd { display: flex; gap: 0.4rem; align-items: baseline }
  .checks b { font-size: 1.2rem; white-space: nowrap }
  .checks > div { padding-block: 0.3rem }
  .advice { font-size: 0.85rem }
}

/* On a phone on its side, the advice keeps room for three lines, so that the cards below hold still. */
@variant sideways {
  .panel { gap: 0.25rem; min-height: 0 }
  .checks { gap: 0.3rem }
  .checks > div { padding: 0.2rem 0.5rem }
  .checks dd { display: grid; gap: 0 }
  .checks b, .verdict { font-size: 1.05rem }
  .checks small { font-size: 0.7rem; line-height: 1.2 }
  .advice { min-height: 3lh; font-size: 0.75rem; line-height: 1.25 }
  .buttons button { height: 2.25rem; min-height: 0; padding-inline: 0.5rem; font-size: 0.8rem }
  .buttons { gap: 0.3rem }
}

@variant sideways-and-low {
  .panel { gap: 0.15rem; padding-block: 0.2rem }
  .checks > div { padding-block: 0.05rem }
  .checks :is(dt, b) { font-size: 0.75rem; line-height: 1.1 }
}
