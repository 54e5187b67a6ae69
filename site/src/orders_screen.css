.totals { margin-bottom: 1.5rem }
.toolbar { --gap: 0.5rem }
.toolbar > input { flex: 1 1 10rem; max-width: 18rem }

@media (width < 48rem) {
  .toolbar > input { flex-basis: 100%; max-width: none }
  .toolbar > :global(:is(input, button)) { min-height: 2.5rem }
}
