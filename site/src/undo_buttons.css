.undo-buttons {
  display: flex;
}

/* The tablet above the sign list changes its height, so here they take a corner of the stylus. */
@variant phone {
  .undo-buttons {
    position: fixed;
    inset: auto 0 0 auto;
    z-index: 3;
    padding: 0 4px 4px 0;
    border-top-left-radius: 0.6rem;
    background: var(--panel);
  }

  button {
    width: var(--corner-button);
    height: var(--corner-button);
    min-width: 0;
    min-height: 0;
  }
}
