.totals { margin-bottom: 1.5rem }
.toolbar { --gap: 0.5rem }
.toolbar > input { flex: 0 1 18rem }

@media (width < 48rem) {
  .toolbar > input { flex-basis: 100% }
  .toolbar > :global(:is(input, button)) { min-height: 2.5rem }
}
