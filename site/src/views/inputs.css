.amount { width: 100%; min-width: 0; min-height: 26px; height: 26px; padding: 0 2px 0 7px; font-variant-numeric: tabular-nums }
