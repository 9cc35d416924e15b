.roster { display: grid; grid-template-columns: repeat(8, 1fr); gap: 0.5rem }

.tile {
  display: grid;
  justify-items: center;
  gap: 0;
  min-width: 0;
  padding: 0.25rem 0.25rem 0.5rem;
  border: 2px solid transparent;
  border-radius: 16px;
  background: var(--panel);
  line-height: 1.25;
  text-align: center;
}

.tile:hover { border-color: var(--border) }
.tile[aria-pressed="true"] { border-color: var(--primary) }
.tile :global(svg) { width: 4.25rem; max-width: 100%; height: auto }

@media (width < 44rem) {
  .roster { grid-template-columns: repeat(4, 1fr) }
}
