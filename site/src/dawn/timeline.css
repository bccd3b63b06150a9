.timeline { display: grid; padding: 10px 14px 4px }
.controls { display: flex; flex-wrap: wrap; gap: 4px 14px; align-items: center; font-size: 0.9rem; font-variant-numeric: tabular-nums }
button { min-width: 10.5rem; background: #1f2637; color: white }
time { margin-right: auto; font: 700 1.3rem var(--mono) }
.dashes::before { content: ""; display: inline-block; width: 18px; margin: 0 6px 3px 0; border-top: 2px dashed var(--dim) }

/* The margin is half of the slider's thumb, so that the two line up. */
svg { width: calc(100% - 16px); height: 46px; margin: 4px 8px 0; overflow: visible }
svg * { vector-effect: non-scaling-stroke }
polygon { fill: #9cc6ec }
polyline { fill: none; stroke: var(--dim); stroke-dasharray: 5 4; stroke-width: 1.5 }
path { stroke: #1f2637; stroke-width: 2 }
input { width: 100%; margin: 0 }
