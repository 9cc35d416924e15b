h2 { margin: 0.5rem 0.25rem; font-size: 1.15rem; font-weight: 800 }
h2 small { margin-inline-start: 0.25rem; font-size: 0.85rem; font-weight: 500 }

ul {
  display: grid;
  grid-template-columns: repeat(auto-fit, minmax(min(max(19rem, 30%), 100%), 1fr));
  gap: 0.5rem;
  margin: 0;
  padding: 0;
}

li { display: flex; align-items: center; gap: 0.75rem; margin: 0; padding: 0.625rem 0.875rem }
li div { display: grid }
.star { display: flex; color: var(--muted-foreground); font-size: 1.6rem; opacity: 0.55 }
.won { background: light-dark(#fff4c2, #463d1e) }
.won .star { color: #d98e00; opacity: 1 }
.won .star :global(svg) { fill: #ffd23e }
li button { flex: none; margin-inline-start: auto }
