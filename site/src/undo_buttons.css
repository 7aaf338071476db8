/* A scrollbar that came and went would move the buttons sideways. */
:global(:root) {
  scrollbar-gutter: stable;
}

.undo-buttons {
  display: flex;
}

/* After Undo or Redo the page gets no shorter, and the browser doesn't scroll it to follow a mark. */
@variant wider-than-phone {
  .held {
    align-content: start;
    overflow-anchor: none;
  }

  .held, .held .bench {
    min-height: var(--held-height);
  }
}

/* The tablet above the sign list changes its height, so here they take a corner of the stylus. */
@variant phone {
  .undo-buttons, .beside-undo {
    /* This suits a finger, so it doesn't grow with the text. */
    --button-size: 44px;
    --both-buttons: calc(2 * var(--button-size));
  }

  .undo-buttons {
    position: fixed;
    inset: auto 0 0 auto;
    z-index: 3;
    padding: 0 4px 4px 0;
    border-top-left-radius: 0.6rem;
    background: var(--panel);
  }

  button {
    width: var(--button-size);
    height: var(--button-size);
    min-width: 0;
    min-height: 0;
  }

  .beside-undo {
    /* The stylus already has 0.75rem of padding on this side. The 4px beside the buttons take some
       of that, and this much of the rest lies under them, so the margin needn't cover it again. */
    --padding-under-buttons: 0.4rem;
    margin-right: calc(var(--both-buttons) - var(--padding-under-buttons));
  }
}

/* Large text needs the whole width, so only the last line makes way, by ending in a blank that's
   the size of the buttons. */
@variant large-text {
  .beside-undo {
    margin-right: 0;
  }

  .beside-undo :global(p)::after {
    content: "";
    display: inline-block;
    vertical-align: top;
    width: var(--both-buttons);
    height: var(--button-size);
  }
}
