.shelf {
  display: flex;
  gap: 0.45rem;
  margin-left: auto;
}

.shelved {
  position: relative;
  display: grid;
  place-items: center;
  width: 2.1rem;
  height: 2.3rem;
  padding: 0;
  border-radius: 28% / 24%;
  color: var(--incised);
  background: var(--clay);
  box-shadow: inset -2px -3px 4px rgb(50 25 5 / 0.45), inset 1px 2px 3px rgb(255 245 220 / 0.4);
  font: 700 1.1rem var(--font-heading);
  text-decoration: none;
  transition: translate 0.15s;
}

.shelved:hover {
  translate: 0 -2px;
}

.shelved[aria-current]::before {
  content: "";
  position: absolute;
  inset: auto 0 -0.5rem;
  height: 3px;
  border-radius: 2px;
  background: var(--gold);
}

.shelved :global(.seal) {
  --seal-size: 1.1rem;
  position: absolute;
  inset: -0.35rem -0.35rem auto auto;
}

@variant phone {
  .shelf {
    flex: 1;
    gap: 0.3rem;
  }

  .shelved {
    flex: 1;
    width: 0;
    min-width: 0;
    max-width: 2.5rem;
  }
}
