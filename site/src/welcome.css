.welcome {
  display: grid;
  grid-template-columns: minmax(0, 1fr) 23rem;
  gap: 2.5rem 4.5rem;
  align-content: center;
  align-items: center;
  max-width: 68rem;
  min-height: 100dvh;
  margin-inline: auto;
  padding: 2rem 1.25rem;
}

.mark { width: 2.75rem; height: 2.75rem; color: var(--primary-text) }
h1 { font-size: clamp(1.9rem, 4.5vw, 3rem); line-height: 1.1 }
.lead { max-width: 34rem; font-size: 1.125rem; color: var(--muted-foreground) }

ol { display: grid; grid-template-columns: repeat(3, 1fr); gap: 0.875rem; margin-top: 1rem; padding: 0 }
li { display: grid; align-content: start; margin: 0 }
li :global(.wall) { margin-bottom: 0.5rem; border-radius: var(--radius) }

@media (width < 52rem) {
  .welcome { grid-template-columns: minmax(0, 1fr); --wall-height: 4.5rem }
  li small { display: none }
}
