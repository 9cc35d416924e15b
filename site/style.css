@import "stet/look";

@palette { color: #e8540c; gray: cool }

:root {
  --radius: 14px;
  --font-sans: ui-rounded, "SF Pro Rounded", Nunito, "Varela Round", system-ui, sans-serif;
  --ink: #2b2740;
  --rest: #12a35a;
  --tipping: #e0304f;
  --panel: light-dark(white, #282536);
  --paper: light-dark(#f5f9ff, #201f30);
  --paper-line: light-dark(#d5e2f5, #383752);
  --line: light-dark(#2b2740, #e9e6f7);
}

body { background: light-dark(#fdf3e1, #1a1824) }

.panel {
  overflow: hidden;
  border-radius: 20px;
  background: var(--panel);
  box-shadow: 0 1px 3px rgb(70 40 0 / 0.14);
}

/* On a phone the lot sticks to the top, and mustn't cover what has just been given the focus. */
@media (width < 40rem) and (height > 38rem) {
  :root { scroll-padding-top: 62vw }
}
