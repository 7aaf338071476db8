.glyph {
  flex: none;
  width: var(--glyph-size, 1.75rem);
  height: var(--glyph-size, 1.75rem);
}

.dab {
  fill: var(--pigment);
}

.wedge {
  fill: var(--wedge, #26150a);
}

.facet {
  fill: rgb(255 235 200 / 0.3);
}
