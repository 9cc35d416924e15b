.toolbar { container-type: inline-size; display: flex; flex-wrap: wrap; align-items: center; gap: 0.375rem; padding: 0.625rem 0.75rem }
p { flex: 1 1 10rem; margin: 0 0.375rem; font-size: 0.8rem; line-height: 1.3 }
.primary { min-height: 2.6rem; padding-inline: 1.1rem; font-size: 1rem; font-weight: 700 }
.toolbar [aria-pressed="true"]:not(.icon) { background: #10203f; color: #a6ecff; box-shadow: 0 0 0 2px #a6ecff }

/* The hints share one box, or the bench would jump under a finger as one took another's place. */
.hints { display: grid; align-items: center }
.hints span { grid-area: 1 / 1 }
.hints span:not(.now) { visibility: hidden }

.modes { align-self: center; margin-inline-start: auto }
.modes button { font-weight: 700 }
.modes [aria-pressed="true"] { background: var(--primary); color: var(--primary-foreground) }

/* With little room left beside the buttons, the hint goes under them. */
@container (width < 43rem) {
  .primary { flex: 1 }
  p { order: 1; flex-basis: 100% }
}

@media (width < 40rem) {
  .modes { order: 1; display: flex; width: 100%; margin-top: 0.5rem }
  .modes button { flex: 1 }
  .toolbar { padding: 0.25rem 0; border-radius: 0 }
  .toolbar button:not(.icon) { padding-inline: 0.6rem }
  .primary { font-size: 0.85rem }
}

/* On a phone, the buttons that have words do without their icons, so as to stay on one row. */
@media (width < 28rem) {
  .toolbar { column-gap: 0.25rem }
  .toolbar button:not(.icon) { padding-inline: 0.45rem; font-size: 0.8rem }
  .toolbar button:not(.icon) :global(svg) { display: none }
}

/* On a phone the lot stays at the top, so that a change on the bench can be seen to work. */
@media (width < 40rem) and (height > 38rem) {
  .stage { display: contents }
  .stage :global(.lot) { position: sticky; z-index: 2; top: 0; width: calc(100% + 1.25rem); max-width: none; margin-inline: -0.625rem }
}
