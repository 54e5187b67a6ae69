.buttons { display: inline-flex; gap: 0.25rem; white-space: nowrap }
.buttons :global(button) { padding-inline: 0.5rem }

/* A total that doesn't fit beside the last one goes below it. */
.stats { display: flex; flex-wrap: wrap }
.stats > div { flex: 1 1 7.5rem; min-width: min-content }
.stats dd { font-size: min(2rem, 8.5vw) }
