.on { display: flex; flex: none; align-items: center; padding-left: 0.6rem; color: var(--night); background: var(--nudge); border-radius: var(--radius) }
p { flex: 1; margin: 0; font-size: 0.85rem; font-weight: 700; line-height: 1.15 }
.on button { display: grid; flex: none; place-items: center; width: 2rem; height: 1.75rem; min-width: 0; min-height: 0; padding: 0; color: inherit }

/* It's as wide whatever it says, so that it stays under the pointer. */
#nudge { flex: none; width: 5.6em; min-height: 2.5rem; padding-inline: 0.3rem; font-size: 1rem; font-weight: 700 }
#nudge:nth-last-child(3) { width: 4.2em }
#nudge[aria-disabled=true] { opacity: 0.5; cursor: default }

@variant sideways {
  p { font-size: 0.75rem }
  #nudge { height: 2.25rem; min-height: 0; font-size: 0.8rem }
}
