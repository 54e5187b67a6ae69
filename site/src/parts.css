.extra { display: flex; align-items: center; gap: 0.75rem; min-width: 0; padding-block: 0.25rem }
.extra > div { display: grid; min-width: 0; overflow-wrap: anywhere }
.extra .name { display: flex; flex-wrap: wrap; align-items: center; gap: 0 0.5rem; font-weight: 600 }
.extra small { font-weight: normal }

.symbol {
  display: grid;
  flex: none;
  place-items: center;
  width: 2.25rem;
  height: 2.25rem;
  border-radius: var(--radius);
  background: color-mix(in srgb, var(--primary) 11%, transparent);
  color: var(--primary-text);
}
