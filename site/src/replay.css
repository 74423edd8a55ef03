.replay { position: relative }
svg { display: block; width: 100%; height: 2.4rem; overflow: visible; background: var(--panel); border-bottom: 1.5px solid var(--blame) }
svg * { vector-effect: non-scaling-stroke }
.area { fill: var(--thrust); opacity: 0.22 }
.curve { fill: none; stroke: var(--thrust); stroke-width: 2; stroke-linejoin: round }
.cursor { stroke: #fff; stroke-width: 3; stroke-linecap: round }
.broken { stroke: var(--blame) }

/* The slider is invisible, and lies over the chart, whose cursor stands for its thumb. */
input { position: absolute; inset: 0 -8px auto; width: calc(100% + 16px); max-width: none; height: 2.4rem; min-height: 0; margin: 0; opacity: 0 !important; cursor: ew-resize }
input:disabled { cursor: default }
.replay:has(:focus-visible) svg { outline: 2px solid var(--ring); outline-offset: 2px }

p { display: flex; justify-content: space-between; margin: 0.1rem 0 0; font-size: 0.78rem; color: var(--faint); font-variant-numeric: tabular-nums }

@variant low {
  svg, input { height: 1.4rem }
}
