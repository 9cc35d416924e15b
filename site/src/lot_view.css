/* A finger on the lot can't scroll the page, so it leaves two strips that can: above and below it,
   or else beside it, with room under it for its buttons. A strip is 44 pixels, and 16 more in which
   the browser gives a touch to the lot. The lot's shape is 5 by 3. */
.lot {
  --strips: 120px;
  --between-strips: calc((100svh - var(--strips)) * 5 / 3);
  --beside-strips: min(100vw - var(--strips), (100svh - 5rem) * 5 / 3);
  display: block;
  width: min(100%, max(var(--between-strips), var(--beside-strips)));
  margin-inline: auto;
  touch-action: none;
  user-select: none;
}

.shadow { fill: #1d2033; opacity: 0.28 }
.cone { cursor: grab }
.lot:active, .lot:active .cone { cursor: grabbing }
.ring { fill: none; stroke: white; stroke-width: 6; stroke-dasharray: 14 13; stroke-linecap: round }
.burst { stroke: #ffe86b; stroke-width: 8; stroke-linecap: round; pointer-events: none }
.snore { fill: none; stroke: white; stroke-width: 5; stroke-linecap: round; stroke-linejoin: round }

.beep {
  fill: #ffe86b;
  stroke: var(--ink);
  stroke-width: 12;
  stroke-linejoin: round;
  paint-order: stroke;
  font-size: 64px;
  font-weight: 800;
  text-anchor: middle;
  pointer-events: none;
}

@media (prefers-reduced-motion: no-preference) {
  .snore { animation: drift-up 1.2s ease-out }
}

@keyframes drift-up {
  from { opacity: 0; translate: -10px 30px }
}
