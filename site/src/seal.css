.seal {
  flex: none;
  width: var(--seal-size);
  height: var(--seal-size);
  color: #f7e2c8;
  fill: currentColor;
  filter: drop-shadow(0 1px 2px rgb(0 0 0 / 0.5));
}

.wax {
  fill: #9c3f2a;
}

.rim {
  fill: none;
  stroke: currentColor;
  stroke-width: 0.8;
}

.gold {
  color: #1e3a78;
}

.gold .wax {
  fill: #f4c95d;
}
