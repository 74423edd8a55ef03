.tools { display: flex; flex: none; flex-wrap: wrap; gap: 0.35rem; max-width: 100% }

/* On a phone, a button that has words does without its icon, so that they all fit in a row. */
@media (max-width: 499px) {
  .tools { gap: 0.25rem }
  .tools > button:not(.icon) { padding-inline: 0.4rem }
  .tools > button:not(.icon) :global(svg) { display: none }
}
