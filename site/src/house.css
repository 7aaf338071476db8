/* The height is held, so that the tabs stay where they are from one room to the next. */
.house {
  width: min(44rem, 100vw - 1rem);
  max-width: none;
  height: min(45rem, 100dvh - 1rem);
  max-height: none;
  padding: 0 1rem 1rem;
  scroll-padding-block: 5.5rem 1rem;
}

header {
  position: sticky;
  top: 0;
  z-index: 1;
  display: flex;
  flex-wrap: nowrap;
  align-items: center;
  justify-content: space-between;
  margin: 0;
  padding-block: 0.8rem 0.4rem;
  background: var(--panel);
}

header button {
  margin-right: -0.5rem;
}

.house :global([role="tablist"]) {
  display: grid;
  grid-template-columns: repeat(4, 1fr);
  gap: 0 0.5rem;
  height: auto;
}

.house :global([role="tab"]) {
  display: grid;
  align-content: start;
  justify-content: stretch;
  gap: 0;
  height: auto;
  margin: 0;
  padding: 0.4rem 0.2rem;
  text-align: start;
  white-space: normal;
}

b {
  font: 700 1.1rem var(--font-heading);
}

@variant narrow-house {
  .house :global([role="tablist"]) {
    grid-template-columns: 100%;
  }

  .house :global([role="tab"]) {
    display: flex;
    flex-wrap: wrap;
    align-items: baseline;
    column-gap: 0.5rem;
    justify-content: space-between;
  }
}
