/* The picture may start behind the heading, by up to a fifth of its height, which has no blocks. */
.scene { --rise: min(var(--heading-overlap, 0px), 25%) }
.scene { position: absolute; inset: auto 0 0; width: 100%; height: calc(100% + var(--rise)); overflow: visible; user-select: none }
.scene text { text-anchor: middle; dominant-baseline: central; font-weight: 700 }

.world { transition: transform var(--settle) }

.block { transition: transform var(--settle); cursor: pointer; touch-action: none }
.block:hover, .held { --snow: #fff0cf }
.held { cursor: grabbing }
.block text { fill: #3d6396; font-size: 16px; transition: transform var(--settle), fill var(--settle) }
.landed .block text { fill: var(--ink); stroke: rgb(11 21 48 / 0.55); stroke-width: 3; paint-order: stroke; font-size: 13px }

/* These wait for the blocks' own letters to slide into place beneath them, as the line does. */
.over-line { pointer-events: none; animation: cover 500ms ease-in }
.over-line g { transition: transform var(--settle) }
.over-line text, .letters text { fill: var(--ink); stroke: var(--night); stroke-width: 0.7em; stroke-linejoin: round; paint-order: stroke; font-size: 13px }

@keyframes cover { from, 50% { opacity: 0 } }

/* What a fallen arch leaves behind. */
.outline, .letters { pointer-events: none; animation: emerge 1s ease-in }
.outline polygon { fill: rgb(11 21 48 / 0.4); stroke: #e3edff; stroke-width: 1.2; stroke-dasharray: 4 3 }

@keyframes emerge { from, 30% { opacity: 0 } }

.aim { color: var(--amber); pointer-events: none }
.aim.near { color: var(--mint) }
.ring { fill: currentColor; fill-opacity: 0.25; stroke: currentColor; stroke-width: 2.5; stroke-dasharray: 6 4.47 }
.tip { fill: currentColor; stroke: var(--night); stroke-width: 1.5; transition: transform var(--settle) }
.ghost { opacity: 0.5; pointer-events: none }

.nudged { --snow: var(--nudge) }
.arrowhead { fill: var(--nudge); stroke: var(--night); stroke-width: 2; stroke-linejoin: round }

/* The dark edge keeps it clear against both snow and sky. */
.proposal { pointer-events: none; filter: drop-shadow(0 0 1px var(--night)) drop-shadow(0 0 1px var(--night)) }
.proposal polygon { fill: none; stroke: var(--nudge); stroke-width: 2.5px; stroke-linejoin: round; vector-effect: non-scaling-stroke }
.new-place { fill: var(--nudge); fill-opacity: 0.5; pointer-events: none }

/* A collapse is moved frame by frame, and the outline has letters of its own. */
.falling .block { transition: none; pointer-events: none }
.falling .block text { fill: #3d6396; stroke: none; transform: none !important }

@variant small-picture {
  .landed .block text, .over-line text, .letters text { font-size: 20px }
  .arrowhead { transform: scale(1.7) }
  .proposal polygon { stroke-width: 1.5px }
}
