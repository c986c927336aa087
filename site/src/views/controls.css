text { fill: var(--foreground); font-size: 16px; font-weight: 650 }
.caption { fill: var(--muted-foreground); font-size: 14px }

.surface { fill: light-dark(#fff, #303548); stroke: light-dark(#c5cadc, #4b526b); stroke-width: 1.5 }
.face-panel .surface { fill: light-dark(#e0e3ee, #232736) }
.face-button .surface { fill: light-dark(#dfe1fb, #474d78); stroke: none }
.face-button text { font-size: 14px; text-anchor: middle }

.portrait { fill: light-dark(#ffc9a3, #c98b5e) }
.row { fill: light-dark(#f5f6fa, #212532) }
.line { fill: light-dark(rgb(60 70 120 / 11%), rgb(200 210 255 / 10%)) }

.land { fill: light-dark(#efebe2, #262a33) }
.park { fill: light-dark(#cfe6c3, #27402f) }
.river { fill: none; stroke: light-dark(#b5d9ef, #24425c); stroke-width: 40 }
.street { fill: none; stroke: light-dark(#fff, #3a404d); stroke-width: 8 }

.claimed-outline { fill: var(--tone); fill-opacity: 0.06; stroke: var(--tone); stroke-width: 3 }
