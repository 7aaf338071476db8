.hand-in {
  --seal-size: 2.75rem;
  display: flex;
  flex-wrap: wrap;
  align-items: center;
  justify-content: center;
  gap: 0.5rem 0.9rem;
  outline: none;
  animation: appear 0.5s 0.4s backwards;
}

/* That's "Hand it in", or "Next lesson" after lesson 7. */
.hand-in > :global(button) {
  height: 3rem;
  padding-inline: 2rem;
  font: 700 1.2rem var(--font-heading);
  box-shadow: 0 0 2rem rgb(233 188 104 / 0.35);
}

p {
  margin: 0;
  font: 1.08rem / 1.35 var(--font-heading);
}

.reading {
  width: min(40rem, 100vw - 1.5rem);
  max-width: none;
  padding-bottom: 0;
}

ol {
  --glyph-size: 1.35rem;
  columns: 16rem;
  column-gap: 2rem;
  margin: 1rem 0 0.25rem;
  padding: 0;
  list-style: none;
  font: 1rem var(--font-heading);
}

/* A long word is read back under its marks, if there's no room beside them. */
li {
  display: flex;
  flex-wrap: wrap;
  align-items: center;
  gap: 0 0.5rem;
  min-height: 1.95rem;
  padding-block: 0.2rem;
  margin: 0;
  border-bottom: 1px solid var(--line);
  break-inside: avoid;
}

.written {
  display: flex;
  flex-wrap: wrap;
  align-items: center;
  gap: 0.15rem;
  color: var(--faint);
}

.read {
  min-width: 0;
  margin-left: auto;
  font-weight: 700;
  letter-spacing: 0.04em;
  animation: appear 0.35s calc(0.2s + var(--line-number) * 70ms) backwards;
}

/* This stays in view while a small screen scrolls through the words, but never above the middle. */
.outcome {
  position: sticky;
  inset-block: 50% 0;
  padding-block: 0.75rem 1.25rem;
  background: var(--panel);
}

.judgment {
  --seal-size: 4rem;
  display: flex;
  align-items: center;
  gap: 1rem;
  animation: appear 0.5s 1.7s backwards;
}

.judgment b {
  display: block;
}

/* Where it wouldn't fit in that half, as with large text on a phone, it just follows the words. */
@variant no-room-for-praise {
  .outcome {
    position: static;
  }
}

@variant large-text {
  .judgment {
    flex-direction: column;
  }
}

@keyframes appear {
  from {
    opacity: 0;
    translate: 0 0.4rem;
  }
}
