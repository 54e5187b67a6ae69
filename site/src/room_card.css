article { --wall-height: 1.75rem; display: flex; flex-direction: column; gap: 0.875rem; break-inside: avoid }
article > :global(:not(footer, dialog)) { margin-block: 0 }
header { display: flex; align-items: baseline; justify-content: space-between; gap: 0.75rem }
header .badge { flex: none }
h2 { margin: 0; overflow-wrap: anywhere }
h2 a { color: inherit }

ul { padding: 0; list-style: none; border-top: 1px solid var(--border) }
li { margin: 0; border-bottom: 1px solid var(--border) }

/* The whole row is the target, since it's often tapped with a gloved hand. */
label { display: flex; align-items: center; gap: 0.75rem; min-height: 3rem; padding-block: 0.4rem; cursor: pointer }
label input { flex: none; width: 1.35rem; height: 1.35rem; margin: 0 }
label span { display: grid; min-width: 0; overflow-wrap: anywhere }
label small { font-weight: normal; color: var(--muted-foreground) }
.done strong { font-weight: normal; color: var(--muted-foreground); text-decoration: line-through }

.asked { align-self: start; font-size: 0.875rem }

footer { justify-content: flex-start; margin-top: auto; --gap: 0.5rem }

/* If the row has to wrap, these two go to the next line together. */
.dates { display: flex; gap: 0.5rem }

@media print { footer { display: none } }
