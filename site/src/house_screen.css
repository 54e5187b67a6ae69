.overview { display: grid; grid-template-columns: minmax(0, 1fr) 19rem; align-items: start; gap: 2rem }

.cutaway { --frame: light-dark(#4b3f38, #6b5d54); --siding: light-dark(#b9aa9c, #4a403a); --wall-height: 6rem }
.roof { display: block; width: 100%; height: 5.5rem; fill: var(--frame) }

/* The rooms are equally wide. What's left of the last row is the house's outside wall. */
.cutaway ul {
  display: grid;
  grid-template-columns: repeat(auto-fit, minmax(max(30%, 9rem), 1fr));
  gap: 5px;
  margin: -1px 2.5% 0;
  padding: 0;
  border: solid var(--frame);
  border-width: 5px 5px 10px;
  background: repeating-linear-gradient(var(--siding) 0 1.125rem, var(--frame) 0 calc(1.125rem + 1px));
}

.cutaway li {
  position: relative;
  display: flex;
  flex-direction: column;
  min-width: 0;
  margin: 0;
  background: var(--card);
  box-shadow: 0 0 0 5px var(--frame);
}

.plate { display: grid; gap: 0.125rem 0.5rem; padding: 0.625rem 0.75rem; overflow-wrap: anywhere }

.title { display: flex; flex-wrap: wrap; align-items: baseline; justify-content: space-between; gap: 0 0.5rem }
.plate a { color: inherit; text-decoration: none }
.plate a::after { content: ""; position: absolute; inset: 0 }
.plate a:hover::after { outline: 3px solid var(--primary) }
.ordered { font-weight: 600; overflow-wrap: normal }

.totals { container-type: inline-size; display: grid; gap: 0.25rem }
.totals > * { margin: 0 }
.amount { font-size: min(2rem, 11cqi); font-weight: 700; line-height: 1.2 }

.progress { --wall-height: 1.875rem; display: grid; gap: 0.625rem; padding: 0 }
.progress li { display: grid; grid-template-columns: 2.75rem 1fr auto; align-items: center; gap: 0.75rem; margin: 0 }
.progress :global(.wall) { border-radius: 4px }

@media (width < 56rem) {
  .overview { grid-template-columns: minmax(0, 1fr); gap: 1.25rem }
  .cutaway { --wall-height: 5rem }
  .roof { height: 2.75rem }
  .title { flex-direction: column }
}
