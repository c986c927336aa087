.close-up { margin: 0; overflow: clip }
svg { display: block; width: 100% }
figcaption.note { margin: 0; padding: 5px 10px; border-top: 1px solid var(--border); font-size: 12px; line-height: 1.3 }

.fires { fill: none; stroke: var(--tone); stroke-width: 2.2 }
.fails { fill: none; stroke: var(--tone); stroke-width: 1.5; stroke-dasharray: 3 9 }
.zone:nth-child(even) .fails { stroke-dashoffset: 3 }
.beyond { fill: var(--tone); fill-opacity: 0.1 }

.trail, .ruler { fill: none; stroke: var(--finger); stroke-linejoin: round }
.trail { stroke-width: 1.8 }
.landing { fill: var(--card); stroke: var(--finger); stroke-width: 1.8 }
.tip { fill: var(--playhead); stroke: var(--card); stroke-width: 1.5 }
text { fill: var(--muted-foreground); font-size: 10px }
