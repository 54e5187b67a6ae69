.due { display: inline-flex; align-items: center; gap: 0.35rem; font-size: 0.875rem; color: var(--muted-foreground) }
.due :global(svg) { flex: none; width: 1em; height: 1em }
.soon { font-weight: 600; color: var(--primary-text) }
