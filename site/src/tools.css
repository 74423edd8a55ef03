.tools { display: flex; flex: none; flex-wrap: wrap; gap: 0.35rem; max-width: 100% }
.swap { border: 1px solid var(--edge) }

/* A button that has words does without its icon. */
@variant cramped-tools {
  .tools { gap: 0.25rem }
  .tools > button { min-width: 0; padding-inline: 0.4rem; font-size: 0.85rem }
  .tools > .icon { width: 2.1rem }
  .tools > button:not(.icon) :global(svg) { display: none }
}

/* Swap leader has a word on each line, and no icon. */
@variant narrow-or-sideways {
  .swap { width: 3.4rem; min-width: 0; height: 2.4rem; min-height: 0; padding: 0; font-size: 0.8rem; line-height: 1.1; white-space: normal }
  .swap :global(svg) { display: none }
}
