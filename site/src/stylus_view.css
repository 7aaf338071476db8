.stylus {
  display: grid;
  gap: 0.6rem;
}

h2 label {
  font: inherit;
  color: inherit;
}

.entry {
  --glyph-size: 2.5rem;
  display: flex;
  gap: 0.5rem;
}

.entry input {
  flex: 1;
  width: 0;
  height: 2.5rem;
  font: 700 1.25rem var(--font-heading);
  letter-spacing: 0.1em;
  text-transform: uppercase;
  background: var(--night);
}

.entry input::placeholder {
  font-style: italic;
  font-weight: 400;
  letter-spacing: 0;
  text-transform: none;
}

.entry button {
  height: 2.5rem;
}

/* The height is held, so that nothing moves under the pointer as the forecast changes. */
.forecast {
  min-height: 4.5rem;
}

.account {
  display: block;
  margin: 0;
}

.account div {
  display: flex;
  justify-content: space-between;
}

.account :is(dt, dd) {
  margin: 0;
  color: var(--faint);
  font-variant-numeric: tabular-nums;
}

.verdict {
  margin: 0.25rem 0 0;
  padding-top: 0.25rem;
  border-top: 1px solid var(--line);
  font-weight: 600;
}
