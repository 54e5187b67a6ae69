.deadline { display: flex; gap: 0.35rem; font-size: 0.875rem; font-weight: 600; color: var(--primary-text) }
.deadline :global(svg) { flex: none; width: 1em; height: 1lh }
.passed { color: var(--muted-foreground) }
