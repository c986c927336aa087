.verdict {
  padding: 12px 16px;
  border: 1px solid color-mix(in oklab, var(--tone) 35%, var(--card));
  border-radius: 12px;
  background: color-mix(in oklab, var(--tone) 8%, var(--card));
}

h2 { margin: 0; color: var(--tone); font-size: 22px; overflow-wrap: anywhere }
p { margin: 2px 0 0 }
