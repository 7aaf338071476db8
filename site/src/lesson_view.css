.lesson {
  container-type: inline-size;
}

.remark {
  margin-block: 0.25rem 0.8rem;
  font: italic 1rem / 1.3 var(--font-heading);
}

/* The letters are sized so that two columns hold the longest words. */
.words {
  --letter-width: min(1.2rem, 94cqw / var(--letters-across));
  display: grid;
  grid-template-rows: repeat(10, auto);
  grid-auto-flow: column;
  gap: 0.45rem 2cqw;
  margin: 0;
  padding: 0;
  list-style: none;
}

li {
  margin: 0;
}

.word {
  display: block;
  white-space: nowrap;
  width: max-content;
  font: calc(var(--letter-width) * 0.75 + 0.45rem) / 2.05rem ui-monospace, Menlo, Consolas, "Liberation Mono", monospace;
  cursor: cell;
  user-select: none;
  touch-action: pan-y pinch-zoom;
}

.letter {
  display: inline-block;
  width: var(--letter-width);
  text-align: center;
}

.taken {
  display: inline-block;
  border-radius: 0.35rem;
  color: var(--pigment);
  background: color-mix(in srgb, var(--pigment) 18%, transparent);
  box-shadow: inset 0 -2px var(--pigment);
}

.letter:hover {
  background: rgb(255 255 255 / 0.14);
}

.letter.lit {
  color: var(--night);
  background: #fff3cf;
}
