.bounds { fill: none; stroke: var(--ring); stroke-dasharray: 4 4 }
.picker { fill: transparent; cursor: move }
.picked { fill: var(--ring); fill-opacity: 0.1; stroke: var(--ring); stroke-width: 3; pointer-events: stroke; cursor: move }
.corner { fill: var(--card); stroke: var(--ring); stroke-width: 3; cursor: nwse-resize }
