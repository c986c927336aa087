.buttons { display: flex; flex-wrap: wrap; gap: 4px; margin-bottom: 8px }
.total { align-self: center; margin-inline: 6px auto; white-space: nowrap }
.files { display: flex; gap: 4px }
.alert { margin-bottom: 8px }

.case { display: grid; justify-items: start; padding-top: 2px; white-space: normal }
.case small, .wanted small { color: var(--muted-foreground) }
.winner { display: flex; align-items: center; gap: 6px; padding-block: 2px; white-space: normal; text-align: start }
.with-edits:hover .winner { text-decoration: underline }
.actions { display: inline-flex; align-items: center }

/* A mark is always under its name, so the marks line up whatever the names' lengths. */
.edited, .wanted { display: grid; grid-template-columns: minmax(0, 1fr); justify-items: start; gap: 2px }
.wanted small { white-space: normal }
.change { display: flex; flex-wrap: wrap; align-items: center; gap: 4px }
.badge, .change button { height: 24px; min-height: 0 }

/* The rows become cards only once there's too little room for the five columns. */
.cases { container-type: inline-size }
@container (width >= 600px) {
  .cases :global(.in-pane) { container: none }
  .cases :global(tr[aria-rowindex] > td) { padding-block: 6px; vertical-align: top }
}
