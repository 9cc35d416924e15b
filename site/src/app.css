main {
  display: grid;
  grid-template-columns: minmax(0, 1fr) clamp(21rem, 31%, 28rem);
  grid-template-rows: auto auto 1fr auto;
  align-items: start;
  gap: 0.75rem 1rem;
  max-width: 100rem;
  margin: auto;
  padding: 0.875rem 1.25rem 2rem;
}

main > :global(.workshop) { grid-area: 1 / 2 / 4 }
main > :global(.dares) { grid-column: 1 / -1 }

header { display: flex; flex-wrap: wrap; align-items: baseline; gap: 0 1rem }
h1 { font-size: 1.7rem; font-weight: 800 }
h1 em { display: inline-block; color: var(--primary-text); font-style: normal; rotate: -5deg }

.toolbar { display: flex; flex-wrap: wrap; align-items: center; gap: 0.5rem; padding: 0.625rem 0.75rem }
.toolbar p { flex: 1 1 16rem; margin-inline: 0.25rem; font-size: 0.8rem; line-height: 1.3 }
.toolbar .primary { min-height: 2.6rem; padding-inline: 1.1rem; font-size: 1rem; font-weight: 700 }

@media (width < 58rem) {
  main { display: flex; flex-direction: column; align-items: stretch; padding: 0.75rem 0.625rem 2rem }
  h1 { font-size: 1.35rem }
}
