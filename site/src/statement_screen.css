.summary { align-items: start; flex-wrap: nowrap }
.summary :global(.stats) { flex: 1; margin: 0 }
.accepted { display: inline-grid; line-height: 1.3 }
.summary :global(.stats > div) { padding-top: 0; border-top: 0 }

/* The table counts a room's orders, and the heading beside this counts its extras. */
.lines :global(.table-count) { display: none }

/* A long name would otherwise push the amounts out of view. */
.lines :global(.table-group button) { position: static; height: auto; margin-inline-start: 0; white-space: normal; overflow-wrap: anywhere; text-align: start }

/* Side by side, a buyer's two buttons would run off a tablet's screen. */
.lines :global(.buttons) { display: flex; flex-direction: column; width: fit-content; margin-inline-start: auto; padding-block: 0.25rem }

/* On a phone, a room's subtotal stays on the line that has its name. */
@media screen and (width <= 48rem) {
  .lines :global(.table-group) { flex-wrap: nowrap; padding: 0.5rem 0.5rem 0.5rem 0 }
  .lines :global(.table-group button) { display: flex }
  .lines :global(.table-group td.numeric) { flex: none; margin: 0; font-size: inherit; align-self: center }
  .lines :global(.table-group::before), .lines :global(.table-group::after), .lines :global(.table-group td::before) { display: none }
}

/* On a tablet or on paper, the extra's name needs the room more than its icon does. */
@media (48rem <= width < 62rem), print {
  .lines :global(.symbol) { display: none }
}
