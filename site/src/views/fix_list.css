.fixes { margin-top: 12px }
header { display: flex; align-items: baseline; gap: 10px; margin-bottom: 4px }
header .note { margin: 0 }
ol { margin: 0; padding: 0; list-style: none }
.fixes[aria-busy="true"] ol { opacity: 0.55; transition: opacity 0.1s 0.25s }

li { display: flex; flex-wrap: wrap; align-items: center; gap: 4px 12px; margin: 0; padding-block: 6px; border-top: 1px solid var(--border); font-size: 13px }
.change { flex: 1 1 220px; display: grid; overflow-wrap: anywhere }
.change small { color: var(--muted-foreground) }
.promise { white-space: nowrap; font-variant-numeric: tabular-nums }
li > button { margin-inline-start: auto }
