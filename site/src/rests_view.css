.rests { padding: 0.625rem 1rem 0.875rem; border-top: 1px solid var(--border) }
h3 { margin: 0 0 0.375rem; font-size: 0.9rem }
ul { display: flex; flex-wrap: wrap; gap: 0.25rem; margin: 0; padding: 0; list-style: none }

/* Five fit in a row, unless a long name needs more than its fifth. */
li { display: flex; min-width: calc((100% - 1rem) / 5); margin: 0 }

button {
  display: grid;
  align-content: start;
  justify-items: center;
  gap: 0;
  width: 100%;
  padding: 0 0.125rem 0.25rem;
  border-radius: 10px;
  background: var(--paper);
  font-size: 0.68rem;
  line-height: 1.2;
  text-align: center;
  white-space: nowrap;
}

button:hover { background: var(--paper-line) }
button[aria-pressed="true"] { box-shadow: inset 0 0 0 2px var(--primary) }
button :global(svg) { width: 3.25rem; height: auto }
