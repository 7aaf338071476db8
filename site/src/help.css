.help {
  width: min(34rem, 100vw - 1.5rem);
  max-width: none;
}

.example {
  --glyph-size: 1.3rem;
  display: flex;
  flex-wrap: wrap;
  align-items: center;
  margin-block: 0.5rem;
  padding: 0.45rem 0.7rem 0.45rem 0;
  border-radius: 0.6rem;
  color: var(--incised);
  background: var(--clay);
  font: 700 1rem var(--font-heading);
}

.together {
  display: flex;
  align-items: center;
}

.together span {
  display: flex;
  padding-inline: 0.04rem;
}

.first {
  margin-left: 0.7rem;
}

.head::after {
  content: "=";
  margin-inline: 0.15rem;
}

small {
  margin-left: auto;
  color: inherit;
  font: italic 0.95rem var(--font-heading);
}

ul {
  padding: 0;
  list-style: none;
}

li {
  margin-top: 0.5rem;
}

b {
  color: var(--gold);
}
