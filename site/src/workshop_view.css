header { padding: 0.75rem 1rem }

.settings { display: flex; align-items: center; gap: 1rem; padding: 0.5rem 1rem }
.grams { display: flex; flex: 1; align-items: center; gap: 0.5rem }
.grams input { flex: 1; width: 0; min-width: 0 }
.grams output { min-width: 3em; font-variant-numeric: tabular-nums }
