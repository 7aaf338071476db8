.reshaping {
  width: min(23rem, 100vw - 1.5rem);
}

.pad {
  display: block;
  width: 16rem;
  max-width: 100%;
  margin: 0.9rem auto 0.5rem;
  cursor: crosshair;
  touch-action: none;
  user-select: none;
}

circle {
  fill: white;
  stroke: rgb(0 0 0 / 0.55);
  stroke-width: 0.3;
  outline: none;
}

circle:focus-visible {
  stroke: #1446c8;
  stroke-width: 1.6;
}

.pending {
  opacity: 0.45;
}

.tools {
  display: flex;
  flex-wrap: wrap;
  justify-content: center;
}

.wedge-count {
  text-align: center;
}

.memory {
  margin-top: 0.9rem;
  padding-top: 0.6rem;
  border-top: 1px solid var(--line);
}
