.not-saved, .not-saved:hover { color: var(--destructive) }
