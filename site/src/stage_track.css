ol { display: grid; grid-template-columns: repeat(3, minmax(0, 1fr)); gap: 0.5rem; margin: 0; padding: 0 }
li { display: grid; align-content: start; gap: 0.3rem; margin: 0; font-size: 0.85rem; color: var(--muted-foreground) }
li :global(.wall) { border-radius: 5px; opacity: 0.3 }

li[aria-current] { font-weight: 600; color: var(--foreground) }
li[aria-current] :global(.wall) { opacity: 1; outline: 2px solid var(--foreground); outline-offset: 1px }
