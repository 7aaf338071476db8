/* The page's layouts, from the widest down. Any style sheet can name one, as in `@variant phone`,
   and the build turns that into a plain media query. Each narrower layout builds on the wider ones.

   Sizes are in rems, so large text gets the layout of a smaller screen. A rem is usually 16 pixels.

   This import brings in `@variant` and nothing else: none of Tailwind's classes or styles. */
@import "tailwindcss/utilities" source(none);

/* The desk starts with three columns: the word list, the tablet and the bench. When it's narrow it
   has two, with the word list under the tablet, and the bench sticks to the window. */
@custom-variant narrow (@media (width < 68rem));

/* There's one column. The gauge stays at the top of the screen, and the stylus at the bottom. */
@custom-variant phone (@media (width < 46rem));
@custom-variant wider-than-phone (@media (width >= 46rem));

/* The tablet house stacks its tabs, and has five exercises in a row and not ten. */
@custom-variant narrow-house (@media (width <= 34rem));

/* The forecast keeps room for three lines. An ordinary one needs them from about 22rem down, and
   the rest is a margin for wider fonts. */
@custom-variant small-phone (@media (width < 24rem));

/* This is narrower than the smallest phone's 320 pixels, so it takes large text to get here.
   Dialogs give up their margins, and whatever was side by side is stacked. */
@custom-variant large-text (@media (width < 20rem));

/* The teacher's praise may stay in place only if it fits in half of the reading, which takes a
   screen that's twice its height, and 2rem more for the dialog's margins. These are the screens
   where it might not, with the heights rounded up from what was measured. */
@custom-variant no-room-for-praise {
  /* With large text, the seal is stacked on top of it, and no height is sure to be enough. */
  @variant large-text { @slot; }

  /* Below 22.5rem, or 360 pixels, its buttons can take two rows, and it's about 18rem tall. */
  @media (width < 22.5rem) and (height < 40rem) { @slot; }

  /* Below 40rem, which is the reading's full width, its lines wrap, and it's up to 12.5rem tall. */
  @media (width < 40rem) and (height < 30rem) { @slot; }
}
