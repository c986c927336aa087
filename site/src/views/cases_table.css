.buttons { display: flex; flex-wrap: wrap; gap: 4px; margin-bottom: 8px }
.total { align-self: center; margin-inline: 6px auto; white-space: nowrap }
.alert { margin-bottom: 8px }

.case { display: grid; justify-items: start; white-space: normal }
.case small, .wanted small { color: var(--muted-foreground) }
.winner, .with-edits, .actions { display: inline-flex; align-items: center; gap: 6px }
.winner { white-space: normal; text-align: start }
.edited, .change { display: flex; flex-wrap: wrap; align-items: center; gap: 2px 6px }
.with-edits:hover .winner { text-decoration: underline }
.actions { gap: 0 }
.wanted { display: flex; flex-wrap: wrap; align-items: center; gap: 2px 6px }
.wanted small { flex-basis: 100%; white-space: normal }

/* The rows become cards only once there's too little room for the five columns. */
.cases { container-type: inline-size }
@container (width >= 600px) { .cases :global(.in-pane) { container: none } }
