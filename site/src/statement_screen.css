.summary { align-items: start; flex-wrap: nowrap }
.summary :global(.stats) { flex: 1; margin: 0 }
.accepted { display: inline-grid; line-height: 1.3 }
