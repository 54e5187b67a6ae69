.buttons { display: inline-flex; gap: 0.125rem; white-space: nowrap }

/* A total that doesn't fit beside the last one goes below it. */
.stats { display: flex; flex-wrap: wrap }
.stats > div { flex: 1 1 8rem; min-width: min-content }
.stats dd { font-size: min(2rem, 8.5vw) }
