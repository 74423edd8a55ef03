.wreck { pointer-events: none }
.hinge polygon { fill: var(--blame); stroke: var(--blame); stroke-width: 2.5; stroke-linejoin: round }
.pin { fill: var(--blame); stroke: #fff; stroke-width: 2.2 }
.pulse { fill: var(--blame); opacity: 0.3 }

@media (prefers-reduced-motion: no-preference) {
  .pulse { transform-box: fill-box; transform-origin: center; animation: pulse 1.3s ease-out infinite }
}

@keyframes pulse {
  from { transform: scale(0.4); opacity: 0.8 }
  to { transform: scale(1.5); opacity: 0 }
}
