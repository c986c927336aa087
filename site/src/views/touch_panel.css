.finger { display: grid; gap: 1px; margin-bottom: 12px }
header { display: flex; align-items: center }
h3 { flex: 1 }

.numbers {
  display: grid;
  grid-template-columns: 32px 1.15fr 1fr 1fr 20px;
  align-items: center;
  gap: 3px;
  margin-inline: -5px;
  padding: 2px 5px;
  border-radius: 6px;
  color: var(--muted-foreground);
  font-size: 12.5px;
}

.numbers :global(button) { width: 22px; min-width: 0; height: 24px; min-height: 0; padding: 0 }
.chosen { background: var(--selected) }
