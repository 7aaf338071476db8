# The Schoolboy's Sign List

A puzzle about having more homework than clay. Twenty words spill off a small tablet. Invent wedge-shaped signs for runs of letters, such as ING or EAR, until the whole lesson fits, definitions and all.

- **Invent** a sign by dragging across letters, in the word list or on the tablet. You can also tap the first and the last, or type them. The page says beforehand what the sign would save.
- **Flatten** a sign that no longer earns its place. Undo, redo and hints are there too.
- **Reshape** a sign by pressing its picture in the list, and draw your own wedges.
- **Hand it in** once it fits, and the teacher reads it back. Match the teacher's own count for a gold seal.

There are seven lessons, and **+** makes one from twenty words of your own, which its address shares with a friend. Your signs and seals are kept in the browser.

It's written in Stet, whose pages are experimental, and it has been tried only in Chromium. It needs Node 22.15 or later to run, and Chromium for some of the tests.

    stet run --watch    # serves it at http://127.0.0.1:8080
    stet prove          # proves the claims
    stet test           # runs the tests
    stet release        # writes the site to site/dist

## The rules

The brief in SPEC.md left these open:

- A letter or a sign takes one mark. A definition takes one for its sign, plus those that spell it out. The strokes between words are free, and a word may run on to the next row.
- The sign list is kept shortest first, and "earlier" means earlier in that list. So a definition can use any sign that fits inside it, whichever was invented first. Flattening a sign rewrites the definitions that used it.
- A sign stands for 2 to 14 letters from A to Z, and a lesson can have 12 signs. A sign that wastes space is allowed. No two may have the same wedges.
- Homework of your own is 20 different words of up to 14 letters, for which some sign saves something. Its clay holds the teacher's count, plus an eighth of what the teacher saved.
- The teacher's count is the best that a search found. It isn't known to be the best there is.

## What's proved

These hold for any words and any signs. The files are in site/src.

- **Expanding the signs gives back the lesson, letter for letter,** for a reader who has only the marks on the tablet (`Tablet.read_back`).
- **Each word is written with the fewest marks.** No other way to write it with the current signs is shorter, and it's never longer than its plain letters (`spell`, `Tablet`).
- **No sign depends on itself.** Each has one definition, which uses only letters and earlier signs, and as few of them as it can (`Tablet`). No run of letters has two signs (`SignList`).
- **Definitions count toward the space.** It's one mark for each sign, plus the marks of the definitions and of the words (`Tablet.space`). The layout has that many cells (`cells_of`), and a count is graded too long exactly when it's more than the clay holds (`Lesson.grade`).
- Inventing succeeds exactly when the letters are a valid, new run and the list has room, and it keeps the other signs. Flattening removes just its sign, and reshaping changes no sign's letters (`SignList`).
- Homework that's accepted doesn't fit in plain letters, and does fit with the teacher's signs (`set_lesson`). That good words are accepted is only tested.

## What's only tested

- That the page passes those functions the right words and signs, and draws what they return: the tablet, the gauge, the forecast, each sign's worth, the reading and the seals.
- That each of the seven lessons can be played to a gold seal, and that following the hints gets there from generated lists of signs.
- Dragging, tapping and interrupted touches; undo; saving, including two tabs and full storage; keeping shapes distinct; reading homework and searching for its signs; and the layout on a phone.

## The code

The rules are in files with no vars or views: marks, spelling, tablet, signs, shapes, runs, layout, appraisal, advice, search, homework, lessons and satchel. The state is in game and stylus, and the rest are views, each with its own style sheet.

It uses Stet's look, icons, dialog, tooltips, shortcuts and extra/undo. It leaves out these parts:

- extra/data_table and extra/sortable, since the signs are a short list whose order is set by the rules, and mustn't be sorted or dragged.
- widgets/tabs, since each lesson has an address, and so the shelf is a row of links.
- widgets/toasts, since each message belongs beside the control that it's about.
