.help { width: min(38rem, 100vw - 1.5rem); max-width: none }
ol { display: grid; gap: 0.7rem; margin: 0.6rem 0 1rem; padding-left: 1.3rem; line-height: 1.5 }
li { margin: 0 }
b, li::marker { font-weight: 700; color: var(--amber) }
p { margin: 0.6rem 0 0; color: var(--faint) }
