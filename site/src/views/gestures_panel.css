.group { display: grid; grid-template-columns: minmax(0, 1fr); gap: 4px; margin-bottom: 8px }
header { display: flex; align-items: center; justify-content: space-between }
.kind { text-transform: capitalize }

.fold { border: 1px solid var(--border); border-radius: var(--radius) }
.open { border-color: color-mix(in oklab, var(--tone) 55%, var(--card)) }
.fold > button { display: flex; align-items: center; gap: 8px; width: 100%; padding: 5px 8px 5px 10px; text-align: start }
.title { flex: 1; font-weight: 600; overflow-wrap: anywhere }
