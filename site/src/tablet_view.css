.tablet {
  display: grid;
  position: relative;
}

.tablet > :global(svg) {
  grid-area: 1 / 1;
  width: 100%;
}

.below {
  grid-area: 1 / 1;
  align-self: start;
  z-index: 1;
  padding-top: 0.75rem;
}

.marks {
  overflow: visible;
  will-change: transform;
  user-select: none;
  touch-action: pan-y pinch-zoom;
}

.cell {
  color: var(--incised);
  cursor: cell;
  transition: translate 0.7s cubic-bezier(0.5, 0, 0.2, 1), color 0.7s;
}

.letter {
  font: 700 27px var(--font-heading);
  text-anchor: middle;
  fill: currentColor;
  text-shadow: 0.7px 1px 0 rgb(255 238 205 / 0.6);
}

.divider {
  fill: currentColor;
  opacity: 0.8;
}

.spilled {
  color: var(--spilled);
}

.spilled .letter {
  font-weight: 400;
  text-shadow: none;
}

.spilled .divider {
  opacity: 0.35;
}

/* These are pressed deeper, so that both still show on a phone. */
.double .divider {
  stroke: currentColor;
  stroke-width: 1.2;
  opacity: 1;
}

.band {
  fill: color-mix(in srgb, var(--pigment) 55%, white);
  opacity: 0.6;
  shape-rendering: crispEdges;
}

.means {
  fill: currentColor;
}

/* The grain of the clay shows through the pigment. */
.cell:not(.spilled) .sign :global(.dab) {
  opacity: 0.8;
}

.pressed {
  transform-origin: 30px 30px;
  animation: press 0.45s cubic-bezier(0.3, 1.4, 0.6, 1) backwards;
}

@keyframes press {
  from {
    scale: 1.9;
    opacity: 0;
  }
}

.glow {
  fill: #fff3cf;
  opacity: 0;
  shape-rendering: crispEdges;
}

.glow.lit {
  opacity: 0.75;
}

.spilled .glow.lit {
  opacity: 0.2;
}
