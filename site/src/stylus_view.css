.stylus {
  display: grid;
  grid-template-columns: 100%;
  gap: 0.6rem;
}

h2 label {
  font: inherit;
  color: inherit;
}

.entry {
  --glyph-size: 2.5rem;
  display: flex;
  gap: 0.5rem;
}

.entry input {
  flex: 1;
  width: 0;
  height: 2.5rem;
  font: 700 1.25rem var(--font-heading);
  letter-spacing: 0.1em;
  text-transform: uppercase;
  background: var(--night);
}

.entry input::placeholder {
  font-style: italic;
  font-weight: 400;
  letter-spacing: 0;
  text-transform: none;
}

.entry button {
  height: 2.5rem;
}

/* There's room for the longest forecast, so that nothing moves under the pointer as it changes. */
.forecast {
  min-height: calc(4lh + 0.6rem);
}

.account {
  display: block;
  margin: 0;
}

.account div {
  display: flex;
  justify-content: space-between;
}

.account :is(dt, dd) {
  margin: 0;
  color: var(--faint);
  font-size: inherit;
  font-variant-numeric: tabular-nums;
}

.verdict {
  margin: 0.25rem 0 0;
  padding-top: 0.25rem;
  border-top: 1px solid var(--line);
  font-weight: 600;
}

@variant phone {
  .stylus {
    order: 1;
    position: sticky;
    bottom: 0;
    z-index: 2;
    gap: 0.35rem;
    margin-inline: -0.6rem;
    padding: 0.6rem 0.75rem 0.3rem;
    border-width: 1px 0 0;
    border-radius: 0;
    box-shadow: 0 -0.5rem 1rem rgb(0 0 0 / 0.35);
  }

  h2 {
    position: absolute;
    clip-path: inset(50%);
  }

  .forecast {
    min-height: 2.9rem;
  }

  .account, .account div {
    display: flex;
    gap: 0.5rem;
  }

  .account {
    flex-wrap: wrap;
    gap: 0 1rem;
  }

  .verdict {
    margin: 0;
    padding: 0;
    border: 0;
  }
}

@variant small-phone {
  .forecast {
    min-height: 3lh;
  }
}
