path { fill: none; stroke-linecap: round; stroke-linejoin: round }
.rope { stroke: #c6f04a; stroke-width: 1.8 }
.picket { stroke: #c9d4e6; stroke-width: 3.5 }

.rope, .climber { pointer-events: none }
.turned { transform: scaleX(-1) }
.climber-0 { --jacket: #ffc531; --gear: #e2473a }
.climber-1 { --jacket: #e8455f; --gear: #24b3ae }
.climber-2 { --jacket: #23c4b0; --gear: #f59b2d }

.leg { stroke: #1b2547; stroke-width: 9 }
.far-leg { stroke: #0e1530 }
.jacket { fill: var(--jacket) }
.sleeve { stroke: color-mix(in srgb, var(--jacket) 78%, #000); stroke-width: 7 }
.pack { fill: color-mix(in srgb, var(--gear) 80%, #000) }
.helmet { fill: var(--gear) }
.skin { fill: #e9b48f }
.climber-1 .skin { fill: #9a6446 }
.goggles { stroke: #101a38; stroke-width: 4 }
.axe { stroke: #dfe8f5; stroke-width: 2.2 }
