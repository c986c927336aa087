.pad { fill: transparent; cursor: crosshair }
.stroke { fill: none; stroke: var(--playhead); stroke-opacity: 0.6; stroke-width: 14; stroke-linecap: round; stroke-linejoin: round }
.prompt { fill: var(--foreground) }
text { fill: var(--card); font-size: 17px; font-weight: 600; text-anchor: middle }

.record { justify-content: center; border: 1px solid var(--border); background: var(--card) }
.record :global(svg) { color: var(--playhead) }
