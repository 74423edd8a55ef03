.zenith { stop-color: var(--zenith) }
.midsky { stop-color: var(--midsky) }
.horizon { stop-color: var(--horizon) }
.stars { stroke: #fff; stroke-width: 1.5; stroke-linecap: round; opacity: var(--starlight) }
.far-range { fill: var(--far-range) }
.near-range { fill: var(--near-range) }
.caps { fill: var(--horizon); opacity: 0.55 }
.range-shadow { fill: var(--zenith); opacity: 0.22 }

.flute { fill: #6db4e4; opacity: 0.07 }
.far-lip { fill: none; stroke: #8fb9de; stroke-width: 5; stroke-linejoin: round; opacity: 0.75 }

.ledge { transition: transform var(--settle) }
.snow { fill: #f6faff }
.facet { fill: #d9f3ff; opacity: 0.13 }
.strata { fill: none; stroke: #e6f6ff; stroke-width: 1.5; opacity: 0.2 }
.icicles { fill: #d5efff; opacity: 0.85 }
