.fields { display: grid; grid-template-columns: 5.5rem minmax(0, 1fr); align-items: start; gap: 0.75rem }

dl { display: flex; flex-wrap: wrap; gap: 0.5rem; margin: 0 }
dl > div { flex: 1; display: grid; align-content: space-between; padding: 0.625rem 0.75rem; border-radius: var(--radius); background: var(--muted); color: var(--muted-foreground) }
dt { font-size: 0.8rem; font-weight: normal; color: inherit }
dd { margin: 0; font-size: 1.2rem; font-variant-numeric: tabular-nums }

dl > .today { background: color-mix(in srgb, var(--primary) 11%, transparent); color: var(--primary-text) }
.today dd { font-weight: 700 }
.alert button { justify-self: start; align-self: start }
