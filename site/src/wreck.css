.wreck { pointer-events: none }
.outline, .letters { pointer-events: none; animation: emerge 1s ease-in }
.outline polygon { fill: rgb(11 21 48 / 0.4); stroke: #e3edff; stroke-width: 1.2; stroke-dasharray: 4 3 }
text { fill: var(--ink); stroke: var(--night); stroke-width: 0.7em; stroke-linejoin: round; paint-order: stroke; font-size: 13px; font-weight: 700; text-anchor: middle; dominant-baseline: central }
.hinge polygon { fill: var(--blame); stroke: var(--blame); stroke-width: 2.5; stroke-linejoin: round }
.pin { fill: var(--blame); stroke: #fff; stroke-width: 2.2 }
.pulse { fill: var(--blame); opacity: 0.3 }

@media (prefers-reduced-motion: no-preference) {
  .pulse { transform-box: fill-box; transform-origin: center; animation: pulse 1.3s ease-out infinite }
}

@keyframes pulse {
  from { transform: scale(0.4); opacity: 0.8 }
  to { transform: scale(1.5); opacity: 0 }
}

@keyframes emerge { from, 30% { opacity: 0 } }

@media (max-width: 599px), (max-height: 540px) {
  text { font-size: 20px }
}
