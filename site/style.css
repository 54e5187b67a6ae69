@import "stet/look";

/* The color of copper wire. The build works out the page's other colors from it. */
@palette { color: #b8501a; gray: warm }

:root { --font-size: 15px }

.house-panel { display: grid; grid-template-columns: minmax(0, 1fr); gap: 1.5rem }
.card-grid { display: grid; grid-template-columns: repeat(auto-fill, minmax(min(100%, 21rem), 1fr)); gap: 1.25rem }
.refusal { max-width: 34rem; margin: 4rem auto; padding-inline: 1rem; text-align: center }
.labeled { display: grid; gap: 0.375rem }
.short-form { max-width: 28rem }
.account-button { gap: 0.5rem; padding-inline: 0.375rem }

.sign-in { width: 100%; max-width: 24rem; margin-inline: auto }
.signed-out { visibility: hidden }
.sign-in-again { width: 26rem; border: 0; background: none; box-shadow: none }
.sign-in-again[open] { display: grid; gap: 1rem }
.sign-in-again > .row { order: -1 }
.sign-in-again::backdrop { background: var(--background) }
fieldset[name=code] { display: contents }

/* On a tablet, the contractor's six links need the whole bar. */
@media (width < 72rem) { .user-name { display: none } }
@media screen and (48rem <= width < 64rem) { .app-name { display: none } }

@media print { .screen-only { display: none } }
