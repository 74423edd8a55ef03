.thrust { color: var(--thrust); pointer-events: none; animation: appear 500ms ease-in }
.escapes { color: var(--blame) }
.thrust path { fill: none; stroke: currentColor; stroke-linejoin: round; transition: d 60ms linear }
.glow { stroke-width: 8; opacity: 0.22 }
.line { stroke-width: 2.6 }
.escapes .line { stroke-dasharray: 7 4 }
.thrust circle { r: 3.4px; fill: currentColor; stroke: #fff; stroke-width: 1.2; transition: cx 60ms linear, cy 60ms linear }
.thrust .tight { r: 5px; fill: var(--blame) }

@keyframes appear { from, 50% { opacity: 0 } }
