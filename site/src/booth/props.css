svg { width: 100%; overflow: visible }
text { fill: white; font: 700 11px var(--mono); text-anchor: middle }
.wave, .platter { transform-box: fill-box; transform-origin: center }
.wave { fill: none; stroke: var(--red); stroke-width: 2; animation: spread 2.4s linear infinite }
.platter { animation: spin 1.8s linear infinite }

@keyframes spread {
  from { scale: 0.4 }
  to { scale: 1.15; opacity: 0 }
}

@keyframes spin {
  to { rotate: 1turn }
}
