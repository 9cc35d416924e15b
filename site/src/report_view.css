h2 { margin: 0; padding: 0.5rem 0.75rem 0; border-top: 1px solid var(--border); font-size: 0.95rem; font-weight: 800 }

/* The heading stays on one line, or the bench would jump under a finger as the remark comes. */
h2 { overflow: hidden; text-overflow: ellipsis; white-space: nowrap }
h2 small { font-size: 0.8rem; font-weight: 500 }
ul { display: grid; grid-template-columns: repeat(8, minmax(0, 1fr)); gap: 0.25rem; margin: 0; padding: 0.375rem 0.5rem 0.625rem }

li {
  display: grid;
  align-content: start;
  justify-items: center;
  margin: 0;
  padding: 0 0.125rem 0.25rem;
  border: 2px solid transparent;
  border-radius: 12px;
  background: var(--paper);
  font-size: 0.78rem;
  line-height: 1.25;
  text-align: center;
}

li :global(svg) { width: 3.25rem; height: auto }
.rest, strong { font-size: 0.68rem }
.changed { border-color: #d98e00; background: light-dark(#fff4c2, #463d1e) }

@media (width < 44rem) {
  ul { grid-template-columns: repeat(4, minmax(0, 1fr)) }
}

@media (width < 40rem) {
  h2, ul { padding-inline: 0 }
}
