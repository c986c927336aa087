.gesture-form { display: grid; grid-template-columns: minmax(0, 1fr); gap: 7px; padding: 2px 10px 6px; font-size: 13px }
.gesture-form > button { justify-self: end; color: var(--destructive) }

.direction { display: flex; align-items: center; justify-content: space-between; font-size: inherit; font-weight: 400 }
select { width: 140px; min-height: 26px; height: 26px; padding-block: 0 }

.threshold { display: grid; grid-template-columns: 1fr 64px 18px; align-items: center; gap: 0 5px }
.threshold input[type="range"] { grid-column: 1 / -1; width: 100%; min-height: 0; height: 20px; accent-color: var(--tone); --primary: var(--tone); --ring: var(--tone) }
.no-limit { margin-top: -4px; font-size: inherit; font-weight: 400 }
.no-limit.passes { text-decoration: underline 3px var(--success); text-underline-offset: 4px }
.picker { display: grid; grid-template-columns: minmax(0, 1fr); gap: 3px }
