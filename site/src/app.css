main {
  display: grid;
  grid-template-columns: minmax(0, 1fr) clamp(21rem, 31%, 28rem);
  grid-template-rows: auto auto 1fr auto;
  align-items: start;
  gap: 0.75rem 1rem;
  /* In a wide, low window, the lot and its buttons still have to fit. */
  max-width: clamp(64rem, 168vh, 110rem);
  margin: auto;
  padding: 0.875rem 1.25rem 2rem;
}

main > :global(.workshop) { grid-area: 1 / 2 / 4 }
main > :global(.puzzles), main > :global(.dares), footer { grid-column: 1 / -1 }

header { display: flex; flex-wrap: wrap; align-items: baseline; gap: 0 1rem }
header p { flex-basis: 100% }
h1 { font-size: 1.7rem; font-weight: 800 }
h1 em { display: inline-block; color: var(--primary-text); font-style: normal; rotate: -5deg }

footer { max-width: 52rem; padding-inline: 0.25rem; font-size: 0.85rem }

@media (width < 58rem) {
  main { display: flex; flex-direction: column; align-items: stretch; padding: 0.75rem 0.625rem 2rem }
  h1 { font-size: 1.35rem }
}
