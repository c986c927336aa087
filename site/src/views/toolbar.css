.toolbar {
  display: flex;
  align-items: center;
  gap: 6px;
  padding: 8px 16px;
  border-bottom: 1px solid var(--border);
  background: var(--card);
}

h1 { display: flex; align-items: center; gap: 8px; margin: 0; font-size: 16px }
h1 :global(svg) { flex: none; color: var(--primary-text) }
.tagline { flex: 1; margin: 0 8px; color: var(--muted-foreground) }

@media (width < 860px) {
  .toolbar { flex-wrap: wrap; justify-content: end; gap: 4px 0; padding-inline: 12px }
  h1 { flex: 1; font-size: 14px; line-height: 1.15 }
  .tagline { display: none }
  .bring-back { margin-inline-end: 6px }
}
