.signs {
  padding-block: 0.6rem;
  outline: none;
}

header {
  display: flex;
  align-items: center;
  margin: 0 -0.4rem 0.25rem 0;
}

h2 {
  flex: 1;
}

.aside {
  padding-bottom: 0.4rem;
}

.stock-shapes {
  --wedge: var(--clay);
  display: grid;
  grid-template-columns: repeat(6, minmax(0, 3rem));
  gap: 0.4rem;
  margin-block: 0.3rem 0.6rem;
  opacity: 0.55;
}

ul {
  margin: 0;
  padding: 0;
  list-style: none;
}

li {
  --glyph-size: 2.1rem;
  display: flex;
  align-items: center;
  gap: 0.6rem;
  margin: 0;
  padding-block: 0.3rem;
  border-top: 1px solid var(--line);
}

.meaning {
  flex: 1;
  min-width: 0;
  font-family: var(--font-heading);
  line-height: 1.15;
  overflow-wrap: anywhere;
}

.meaning b {
  font-size: 1.05rem;
}

.spelled {
  --glyph-size: 0.95rem;
  display: flex;
  flex-wrap: wrap;
  align-items: center;
  gap: 0.15rem;
  color: var(--faint);
  font-size: 0.85rem;
}

.worth {
  white-space: nowrap;
}

.reshape {
  position: relative;
  display: flex;
  flex: none;
  width: auto;
}

.reshape > :global(svg:last-child) {
  position: absolute;
  inset: auto -0.35rem -0.2rem auto;
  width: 1rem;
  height: 1rem;
  padding: 0.15rem;
  border-radius: 50%;
  color: var(--chalk);
  background: var(--accent);
}

/* A row that overflowed would make a phone widen the page, and so move whatever is fixed to it. */
@variant large-text {
  li {
    flex-wrap: wrap;
    justify-content: space-between;
    row-gap: 0.2rem;
  }

  .meaning {
    flex-basis: calc(100% - 3rem);
  }
}
