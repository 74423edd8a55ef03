.wedge { transition: transform var(--settle) }
.flipped { transform: scaleY(-1) }
.face { fill: var(--snow, #f8fbff); stroke: #6f97c4; stroke-width: 1.2; stroke-linejoin: round }
.shade { fill: #7fb0e0; opacity: 0.42 }
.saw-marks { stroke: #b9d2ec; stroke-width: 0.9; stroke-linecap: round }
