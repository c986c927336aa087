.near-misses { display: grid; grid-template-columns: minmax(0, 1fr); align-content: start; gap: 8px }
.near-misses[aria-busy="true"] { opacity: 0.55; transition: opacity 0.1s 0.25s }

header { display: flex; align-items: center; justify-content: space-between; min-height: 28px }
h3 { display: flex; align-items: center; gap: 7px }
ul { margin: 0; padding: 0; list-style: none }
li { display: flex; align-items: center; margin: 0; border-radius: 6px }
li:hover { background: var(--muted) }
li.shown { background: color-mix(in oklab, var(--tone) 14%, var(--card)) }
.miss { flex: 1; padding: 4px 4px 4px 17px; background: none; font-size: 13px; text-align: start }
