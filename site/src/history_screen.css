ol { max-width: 46rem; margin: 0; padding: 0 }
li { position: relative; display: flex; gap: 0.875rem; margin: 0; padding-bottom: 1.125rem }
li > div { display: grid; min-width: 0; overflow-wrap: anywhere }

/* A line joins each mark to the next. */
li:not(:last-child)::before {
  content: "";
  position: absolute;
  inset-block: 2.25rem 0;
  inset-inline-start: 1.125rem;
  border-inline-start: 1px solid var(--border);
}

.mark {
  display: grid;
  flex: none;
  place-items: center;
  width: 2.25rem;
  height: 2.25rem;
  border: 1px solid var(--border);
  border-radius: 50%;
  background: var(--card);
  color: var(--primary-text);
}
