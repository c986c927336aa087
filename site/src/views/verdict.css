.verdict {
  padding: 12px 16px;
  border: 1px solid color-mix(in oklab, var(--tone) 35%, var(--card));
  border-radius: 12px;
  background: color-mix(in oklab, var(--tone) 8%, var(--card));
}

h2 { margin: 0; color: var(--tone); font-size: 22px; overflow-wrap: anywhere }
p { margin: 2px 0 0 }
.alert { margin-block: 8px }
.previewing { border-color: var(--tone); border-style: dashed }

.footer { display: flex; flex-wrap: wrap; align-items: center; gap: 4px 6px; min-height: 28px; margin-top: 4px }
.footer p { flex: 1 1 240px; margin: 0 }
.footer [aria-busy="true"] { opacity: 0.55; transition: opacity 0.1s 0.25s }
.footer :global(button) { border: 1px solid var(--border); background: var(--card) }

.badge { margin-right: 3px; background: var(--foreground); color: var(--card) }
.is-neutral { background: var(--tone-0) }
.is-knife_edge { background: var(--destructive) }
.is-narrow { background: var(--warning) }
.is-comfortable, .is-clear { background: var(--success) }
