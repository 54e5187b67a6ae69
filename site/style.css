@import "stet/look";

/* The color of copper wire. The build works out the page's other colors from it. */
@palette { color: #b8501a; gray: warm }

:root { --font-size: 15px }

.house-panel { display: grid; grid-template-columns: minmax(0, 1fr); gap: 1.5rem }
.card-grid { display: grid; grid-template-columns: repeat(auto-fill, minmax(min(100%, 21rem), 1fr)); gap: 1.25rem }
.refusal { max-width: 34rem; margin: 4rem auto; padding-inline: 1rem; text-align: center }
.labeled { display: grid; gap: 0.375rem }
.short-form { max-width: 28rem }
.account-button { gap: 0.5rem; padding-inline: 0.375rem }

.sign-in { width: 100%; max-width: 24rem; margin-inline: auto }
.signed-out { visibility: hidden }
.sign-in-again { width: 26rem; border: 0; background: none; box-shadow: none }
.sign-in-again[open] { display: grid; gap: 1rem }
.sign-in-again > .row { order: -1 }
.sign-in-again::backdrop { background: var(--background) }

/* A column of figures is as wide as its longest, and on a phone's card a figure that doesn't fit
   goes to the next line. So give such a column no `width`, which would cut it off. */
.data-table:has(td.numeric) table { table-layout: auto; min-width: 0 }
.data-table td.numeric { min-width: min-content; overflow-wrap: normal }
.data-table td.wrap { overflow-wrap: anywhere }

/* On a tablet, the largest amounts only leave room for the names if a table is set closer. */
@media (48rem < width < 62rem), print {
  .data-table:has(td.numeric) :is(th, td) { font-size: 0.875rem }
  .data-table:has(td.numeric) :is(th, td):not(:first-child) { padding-inline-start: 0 }
  .data-table td.wrap { min-width: 5rem }
}

/* On a tablet, the contractor's six links need the whole bar. */
@media (width < 72rem) { .user-name { display: none } }
@media screen and (48rem <= width < 64rem) { .app-name { display: none } }

@media print { .screen-only { display: none } }
