svg { position: absolute; inset: 0; z-index: -1; width: 100%; height: 100% }
.fades { transition: opacity 1.2s }
.sleet { stroke: #bcd4f5; stroke-opacity: 0.3; animation: fall 0.9s linear infinite }

@keyframes fall {
  to { translate: -60px 170px }
}
