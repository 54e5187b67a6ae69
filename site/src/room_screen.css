header, .room { display: grid; grid-template-columns: minmax(0, 1fr) 20rem; align-items: start; gap: 1rem 2rem }
header { --wall-height: 3.25rem; align-items: end }
h2 { margin: 0; font-size: 1.5rem; overflow-wrap: anywhere }
.back { display: inline-flex; align-items: center; gap: 0.25rem; margin-bottom: 0.25rem; text-decoration: none }

ul { margin: 0; padding: 0; list-style: none }
li { display: grid; gap: 0.125rem; margin: 0; padding-block: 0.75rem; border-bottom: 1px solid var(--border); overflow-wrap: anywhere }
li:first-child { padding-top: 0 }
.line { display: flex; align-items: baseline; justify-content: space-between; gap: 0.75rem }
.number { white-space: nowrap }
.status-line { flex-wrap: wrap; gap: 0.25rem 0; align-items: center; min-height: 1.875rem }
.requests li:last-child { padding-bottom: 0; border-bottom: 0 }
.total { font-size: 1.1rem }

@media (width < 75rem) {
  header, .room { grid-template-columns: minmax(0, 1fr) }

  /* In one column, what has been ordered would otherwise be lost below the whole price list. */
  .side-cards:has(ul) { order: -1 }
}
