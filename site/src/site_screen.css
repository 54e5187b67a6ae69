.houses { display: grid; grid-template-columns: repeat(auto-fill, minmax(min(100%, 27rem), 1fr)); gap: 1.25rem }

article { position: relative; display: grid; align-content: start; gap: 1rem }
article > *, header > * { margin: 0 }
article:hover { border-color: var(--primary) }
h2 a { color: inherit; text-decoration: none }
h2 a::after { content: ""; position: absolute; inset: 0; z-index: 1 }
article header { display: grid; gap: 0.125rem; overflow-wrap: anywhere }

.rooms {
  --wall-height: 3.25rem;
  display: grid;
  grid-template-columns: repeat(auto-fill, minmax(6.25rem, 1fr));
  gap: 0.75rem 0.625rem;
  padding: 0;
}

.rooms li { position: relative; display: grid; align-content: start; margin: 0; line-height: 1.3 }
.rooms :global(.wall) { margin-bottom: 0.375rem; border-radius: calc(var(--radius) * 0.75) }
.room-name { font-size: 0.9rem; font-weight: 500; overflow-wrap: anywhere }
.rooms .badge { position: absolute; top: 0.3rem; inset-inline-end: 0.3rem; background: var(--primary); color: var(--primary-foreground); font-weight: 600 }
