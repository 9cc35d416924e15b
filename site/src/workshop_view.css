header { display: flex; align-items: center; gap: 0.5rem; padding: 0.625rem 1rem }
hgroup { flex: 1; gap: 0; min-width: 0 }

/* The heading stays on one line, or the bench would jump under a finger as the words change. */
h2, .sway { overflow: hidden; margin: 0; text-overflow: ellipsis; white-space: nowrap }
h2 { font-size: 1.1rem; font-weight: 800 }
h2 span { color: var(--primary-text); font-size: 0.95rem; font-weight: 600 }
.sway { font-size: 0.8rem }

.settings { display: flex; align-items: center; gap: 1rem; padding: 0.5rem 1rem }
.grams { display: flex; flex: 1; align-items: center; gap: 0.5rem }
.grams input { flex: 1; width: 0; min-width: 0 }
.grams output { min-width: 3em; font-variant-numeric: tabular-nums }

.buttons { display: flex; gap: 0.375rem; padding: 0 1rem 0.625rem; border-bottom: 1px solid var(--border) }
.buttons .end { margin-inline-start: auto }
