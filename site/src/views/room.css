.room { grid-column: 1 / -1; display: grid; gap: 2px; margin-top: -1px }
small { color: var(--muted-foreground); font-size: 12px }
.room:has(.mark) small { color: var(--success) }

/* The middle of a slider's thumb stops short of each end, by half of its width. */
.marks { position: relative; height: 4px; margin-inline: 8px }
.mark { position: absolute; inset-block: 0; margin-inline: -1.5px; border-radius: 2px; background: var(--success) }
