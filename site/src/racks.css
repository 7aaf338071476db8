.rack {
  display: grid;
  grid-template-columns: repeat(10, 1fr);
  gap: 0.65rem;
  padding: 0.35rem;
}

a {
  border-radius: 0.6rem;
  outline-offset: 4px;
  color: inherit;
  text-decoration: none;
}

.tile {
  --seal-size: 1.15rem;
  position: relative;
  display: grid;
  place-items: center;
  height: 2.4rem;
  border-radius: 0.6rem;
  color: var(--incised);
  background: var(--clay);
  box-shadow: inset -2px -3px 4px rgb(50 25 5 / 0.45), inset 1px 2px 3px rgb(255 245 220 / 0.4);
  font: 700 1rem var(--font-heading);
}

a:hover .tile {
  filter: brightness(1.2);
}

.untouched {
  color: var(--faint);
  background: var(--night);
  box-shadow: inset 0 0 0 1px var(--line);
}

.sealed {
  background: #d9905f;
}

.gold {
  background: #ffe08a;
}

.open {
  outline: 2px dashed var(--chalk);
  outline-offset: 1px;
}

.tile > :global(svg) {
  position: absolute;
  inset: -0.35rem -0.35rem auto auto;
  width: var(--seal-size);
  height: var(--seal-size);
}

.begun > :global(svg) {
  padding: 0.2rem;
  border-radius: 50%;
  color: var(--chalk);
  background: var(--accent);
}

.standings {
  display: flex;
  flex-wrap: wrap;
  gap: 0.6rem 1rem;
  margin: 0 0 0.7rem;
  padding: 0 0.35rem;
  color: var(--faint);
  font-size: 0.85rem;
}

.standings li {
  display: flex;
  align-items: center;
  gap: 0.5rem;
  margin: 0;
}

.standings .tile {
  --seal-size: 1rem;
  width: 1.4rem;
  height: 1.2rem;
  border-radius: 0.35rem;
}

.homework a {
  display: grid;
  grid-template-columns: 2.4rem minmax(0, 1fr);
  align-items: center;
  gap: 0.9rem;
  padding: 0.5rem 0.35rem;
  outline-offset: 0;
}

.homework a:hover {
  background: var(--secondary);
}

.homework b {
  font: 700 1.05rem var(--font-heading);
}

.homework small {
  display: block;
  color: var(--faint);
}

@variant narrow-house {
  .rack {
    grid-template-columns: repeat(5, 1fr);
  }
}

/* With large text on a phone, a long word needs the whole width. */
@variant large-text {
  .homework a {
    gap: 0.3rem;
    padding-inline: 0;
  }

  .homework a > :last-child {
    grid-column: 1 / -1;
  }
}
