@import "stet/look";

@palette { color: #e8540c; gray: warm }

:root {
  --radius: 14px;
  --font-sans: ui-rounded, "SF Pro Rounded", Nunito, "Varela Round", system-ui, sans-serif;
  --ink: #2b2740;
  --rest: #12a35a;
  --tipping: #e0304f;
}

body { background: light-dark(#fdf3e1, #1c1a26) }

main { max-width: 96rem; margin: auto; padding: 0.75rem 1.25rem 2rem }

.panel {
  overflow: hidden;
  border: 1px solid var(--border);
  border-radius: 20px;
  background: light-dark(white, #282536);
}
.toolbar { padding: 0.75rem 1rem }
