.who { display: grid; align-content: start; justify-items: start; gap: 3px }
.name:hover { text-decoration: underline }
.name { text-align: start; color: var(--tone); font-weight: 650; overflow-wrap: anywhere }

.phase { padding: 0 8px; border-radius: 99px; background: var(--secondary); color: var(--muted-foreground); font-size: 12px; font-weight: 600 }
.is-waiting, .is-held_back { background: none; box-shadow: inset 0 0 0 1px var(--tone); color: var(--tone) }
.is-held_back { background: var(--stripes) }
.is-claimed { background: var(--tone); color: var(--card) }

.gesture-lane { --stripes: repeating-linear-gradient(135deg, color-mix(in oklab, var(--tone) 22%, transparent) 0 3px, transparent 3px 7px) }
.track { height: 18px; border-radius: 4px; background: var(--muted); cursor: ew-resize }
svg { display: block; width: 100%; height: 100% }
.progress { fill: var(--tone); fill-opacity: 0.3; stroke: var(--tone); stroke-width: 1; vector-effect: non-scaling-stroke }
.held-back, .claim { position: absolute; top: 0; height: 100% }
.held-back { background: var(--stripes); box-shadow: inset 0 0 0 1px var(--tone) }
.claim { border-radius: 0 4px 4px 0; background: var(--tone) }
.cross { position: absolute; top: 0; padding-left: 3px; color: var(--tone); font-size: 17px; font-weight: 700; line-height: 17px }

.reason { margin: 3px 0 0; font-size: 13px; line-height: 1.3 }
.gauges { display: flex; flex-wrap: wrap; gap: 0 12px }
.gauge { display: flex; align-items: center; gap: 5px; color: var(--muted-foreground); font-size: 12px; font-variant-numeric: tabular-nums }
.bar { display: flex; width: 24px; height: 5px; overflow: hidden; border-radius: 3px; background: var(--accent) }
.bar > span { background: var(--tone) }
.limit .bar > span { background: var(--input) }
.broken { color: var(--destructive) }
.broken .bar > span { background: var(--destructive) }
