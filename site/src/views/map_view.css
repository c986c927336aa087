.outcome-map { display: grid; grid-template-columns: minmax(0, 1fr); align-content: start; gap: 4px; max-width: 440px }
.outcome-map[aria-busy="true"] { opacity: 0.55; transition: opacity 0.1s 0.25s }

.axes { display: grid; grid-template-columns: 1fr 1fr; gap: 10px }
label { display: flex; align-items: center; gap: 5px; min-width: 0; color: var(--muted-foreground); font-size: 12px; font-weight: 400 }
select { flex: 1; width: 0; min-height: 26px; height: 26px; padding-block: 0; color: var(--foreground); font-size: 13px }

.plot { display: grid; grid-template-columns: auto minmax(0, 1fr); gap: 1px 2px }
.across, .down { display: flex; justify-content: space-between; color: var(--muted-foreground); font-size: 11px; line-height: 1.3 }
.across { grid-column: 2 }
.down { writing-mode: vertical-rl }

svg { display: block; width: 100%; border-radius: 6px; background: var(--muted); cursor: pointer }
.tile { fill: var(--tone); fill-opacity: 0.75; shape-rendering: crispEdges }
.tile:hover { fill-opacity: 1 }
.border { stroke: var(--foreground); stroke-width: 0.2; stroke-linecap: square; shape-rendering: crispEdges; pointer-events: none }
.own { fill: #fff; stroke: #14161f; stroke-width: 0.22; pointer-events: none }
.outline { fill: none; stroke: var(--foreground); stroke-width: 0.25; pointer-events: none }

.legend { display: flex; flex-wrap: wrap; gap: 0 12px; margin: 0; padding: 0; font-size: 12.5px; list-style: none }
.legend li { display: flex; align-items: center; gap: 5px; margin: 0 }
.caption { min-height: 3em; margin: 0 }
