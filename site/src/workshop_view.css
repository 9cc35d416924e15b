header { padding: 0.625rem 1rem }

/* The heading stays on one line, or the bench would jump under a finger as the words change. */
h2, .sway { overflow: hidden; margin: 0; text-overflow: ellipsis; white-space: nowrap }
h2 { font-size: 1.1rem; font-weight: 800 }
h2 span { color: var(--primary-text); font-size: 0.95rem; font-weight: 600 }
.sway { font-size: 0.8rem }

.bench-frame { position: relative }
.bench-frame button { position: absolute; z-index: 1; right: 0.625rem; bottom: 0.625rem }

/* A finger on the bench can't scroll the page, so these strips beside the cone let it. */
@media (any-pointer: coarse) {
  .bench-frame::before, .bench-frame::after { position: absolute; inset-block: 0; width: 18%; content: "" }
  .bench-frame::before { left: 0 }
  .bench-frame::after { right: 0 }
}

.settings { display: flex; align-items: center; gap: 1rem; padding: 0.5rem 1rem }
.grams { display: flex; flex: 1; align-items: center; gap: 0.5rem }
.grams output { min-width: 3em; font-variant-numeric: tabular-nums }

.buttons { display: flex; gap: 0.375rem; padding: 0 1rem 0.625rem; border-bottom: 1px solid var(--border) }
.buttons .end { margin-inline-start: auto }

@media (40rem <= width < 58rem) {
  .workshop { display: grid; grid-template-columns: 1fr 1fr; align-items: start }
  .bench-frame { grid-area: 1 / 1 / span 5 }
}
