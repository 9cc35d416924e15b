h2 { margin: 0; padding: 0.5rem 0.75rem 0; border-top: 1px solid var(--border); font-size: 0.95rem; font-weight: 800 }

/* The heading stays on one line, or the bench would jump under a finger as the remark comes. */
h2 { overflow: hidden; text-overflow: ellipsis; white-space: nowrap }
h2 small { font-size: 0.8rem; font-weight: 500 }
ul { display: grid; grid-template-columns: repeat(8, minmax(0, 1fr)); gap: 0.25rem; margin: 0; padding: 0.375rem 0.5rem 0.625rem }

li {
  position: relative;
  display: grid;
  align-content: start;
  justify-items: center;
  margin: 0;
  padding: 0 0.125rem 0.25rem;
  border: 2px solid transparent;
  border-radius: 12px;
  background: var(--paper);
  font-size: 0.78rem;
  line-height: 1.25;
  text-align: center;
}

li > :global(svg) { width: 3.25rem; height: auto }
.rest, strong { font-size: 0.68rem }

/* Most cones stay up, so that's the quietest look. */
[data-verdict="stayed_up"] { --tone: var(--muted-foreground); --tint: transparent }
[data-verdict="got_back_up"] { --tone: light-dark(#0b4fa8, #b5d9ff); --tint: light-dark(#c9e3ff, #1d4473) }
[data-verdict="knocked_down"] { --tone: light-dark(#7a1fa2, #efc6ff); --tint: light-dark(#efd3fb, #562a6e) }
[data-verdict="still_down"] { --tone: light-dark(#3f4457, #d9dbe8); --tint: light-dark(#dcdfe8, #41435a) }
.emblem, .verdict { background: var(--tint); color: var(--tone) }
.emblem { position: absolute; top: 0.125rem; left: 0.125rem; display: flex; padding: 0.125rem; border-radius: 50%; font-size: 0.9rem }
.verdict, strong { justify-self: stretch; margin-block: 0.125rem; padding-block: 0.0625rem; border-radius: 7px }

/* Only a verdict that has changed fills its card, and has a border and a solid label. */
.changed { border-color: #d98e00; background: light-dark(#fff4c2, #463d1e); box-shadow: 0 0 0 1px #d98e00 }
strong { background: #ffc82e; color: var(--ink) }

.part { justify-self: stretch; margin: 0.125rem 0 0; padding-top: 0.125rem; border-top: 1px solid; color: light-dark(#b3173a, #ff9fb0); font-size: 0.72rem }
.part.done { color: light-dark(#0a6b3a, #7fe3ac) }
.part :global(svg) { margin-inline-end: 0.125rem; stroke-width: 3.5 }

@media (width < 44rem) {
  ul { grid-template-columns: repeat(4, minmax(0, 1fr)) }
}

@media (width < 40rem) {
  h2, ul { padding-inline: 0 }
}
