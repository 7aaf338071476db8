.clay {
  overflow: visible;
  filter: drop-shadow(0 14px 16px rgb(0 0 0 / 0.55));
}

.slab {
  fill: var(--clay);
  transition: fill 0.8s;
}

.ruling {
  fill: none;
  stroke: rgb(70 40 15 / 0.42);
  stroke-width: 1.3;
  stroke-linecap: round;
}

.ruling.gleam {
  stroke: rgb(255 240 210 / 0.4);
}
