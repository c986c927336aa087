polyline { fill: none; stroke-linecap: round; stroke-linejoin: round }
.path { stroke: var(--finger); stroke-width: 2.5 }
.claimed-path { stroke: var(--tone); stroke-width: 5 }
.grip { stroke: transparent; stroke-width: 22; cursor: move }

.fingertip { fill: var(--finger); fill-opacity: 0.14; stroke: var(--finger); stroke-opacity: 0.4; pointer-events: none }
.claimed { fill: var(--tone); fill-opacity: 0.25; stroke: var(--tone) }

.dot { outline: none; cursor: grab }
.dot rect { fill: var(--card); stroke: var(--finger); stroke-width: 2.5 }
.chosen rect, .dot:hover rect { fill: var(--finger) }
.reach { fill: transparent }
.dot:focus-visible .reach { stroke: var(--ring); stroke-width: 2.5 }

.tag { outline: none; cursor: move }
.tag circle { fill: var(--finger) }
.tag:focus-visible circle { stroke: var(--ring); stroke-width: 4 }
.tag text { fill: var(--card); font-size: 14px; font-weight: 700; text-anchor: middle }
