.summary { align-items: start; flex-wrap: nowrap }
.summary :global(.stats) { flex: 1; margin: 0 }
.accepted { display: inline-grid; line-height: 1.3 }
.summary :global(.stats > div) { padding-top: 0; border-top: 0 }

/* The table counts a room's orders, and the heading beside this counts its extras. */
.lines :global(.table-count) { display: none }

/* A long name would otherwise push the amounts out of view. */
.lines :global(.table-group button) { position: static; height: auto; margin-inline-start: 0; white-space: normal; overflow-wrap: anywhere; text-align: start }

/* Side by side, a buyer's two buttons would run off a tablet's screen. */
.lines :global(.buttons) { display: flex; flex-direction: column; align-items: flex-end; margin-inline-start: -0.5rem }
.lines :global(.buttons button) { padding-inline: 0.25rem }

/* On a tablet or on paper, the extra's name needs the room more than its icon does. */
@media (48rem <= width < 62rem), print {
  .lines :global(.symbol) { display: none }
}
