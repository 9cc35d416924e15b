.shot { display: flex; flex-wrap: wrap; align-items: center; gap: 0.375rem 1rem; padding: 0 0.75rem 0.625rem }
.aim, .power { display: flex; align-items: center; gap: 0.5rem }
.aim { flex: 3 1 18rem }
.power { flex: 1 1 11rem }
.goal { flex: 1 1 19rem; margin: 0 }
output { font-size: 0.85rem; font-variant-numeric: tabular-nums; white-space: nowrap }

/* The words keep their width, or the slider would slide under a finger as they change. */
.aim output { width: 9.5em }
.power output { width: 1.5em }

@media (width < 40rem) {
  .shot { padding: 0 0.375rem }
}
