# The Schoolboy's Sign List

A puzzle about having more homework than clay. Twenty words spill off a small tablet. Invent wedge-shaped signs for runs of letters, such as ING or EAR, until the whole lesson fits, definitions and all.

- **Invent** a sign by dragging across letters, in the word list or on the tablet. You can also tap the first and the last, or type them. The page says beforehand what the sign would save.
- **Flatten** a sign that no longer earns its place. Undo, redo and hints are there too.
- **Reshape** a sign by pressing its picture in the list, and draw your own wedges. The page remembers your drawing for the next time that you invent those letters.
- **Hand it in** once it fits, and the teacher reads it back. Match the teacher's own count for a gold seal.

There are seven lessons and three hundred exercises, and **+** makes a lesson from twenty words of your own, which its address shares with a friend. The **tablet house**, at the end of the shelf, has the exercises and all your homework. Your signs, drawings and seals are kept in the browser.

It's written in Stet, whose pages are experimental, and it has been tried only in Chromium. It needs Node 22.15 or later to run, and Chromium for some of the tests.

    stet run --watch    # serves it at http://127.0.0.1:8080
    stet prove          # proves the claims
    stet test           # runs the tests
    stet release        # writes the site to site/dist

## The rules

The brief in SPEC.md left these open:

- A letter or a sign takes one mark. A definition takes one for its sign, plus those that spell it out. The strokes between words are free, and a word may run on to the next row. When there are signs, the stroke before the first word is a double one, which is free too.
- The sign list is kept shortest first, and "earlier" means earlier in that list. So a definition can use any sign that fits inside it, whichever was invented first. Flattening a sign rewrites the definitions that used it.
- A sign stands for 2 to 14 letters from A to Z, and a lesson can have 12 signs. A sign that wastes space is allowed.
- A sign has 1 to 8 wedges, and no two signs may have the same wedges or the same pigment. The twelve stock shapes are kept for the signs that would be given them. A wedge that's hidden under a longer one doesn't make a new shape.
- Only a tablet that fits can be handed in, and a lesson keeps the fewest marks that it was handed in with.
- Homework of your own is 20 different words of up to 14 letters, for which some sign saves something. Its clay holds the teacher's count, plus an eighth of what the teacher saved.
- Commas and all of Unicode's white space separate homework's words, in the form and in an address. Any other character in a word is refused, even one that can't be seen. White space around the letters for a sign is ignored.
- The teacher's count is the best that a search found. It isn't known to be the best there is, and can sometimes be beaten.
- Tabs share their signs, and each move is made on the latest that were saved. Undo lasts until the page is reloaded, or another tab changes that lesson's signs.
- An address that's reached by Back or Forward shows what it does when it's loaded, so a broken homework link opens the form, with its words and the reason. Any other dialog, hint or typed letters go, but Undo is kept.
- Ctrl+Z and Ctrl+Shift+Z undo and redo, even from the letters box while it's empty. They change no signs while the cursor is in the box and there's anything in it, or a dialog is open.
- A click outside the homework form or a drawing does nothing. Cancel and Escape discard what's in them, and a drawing is also dropped if its sign or its lesson goes.
- A hint to invent a sign fits one run only. It names two words that share no other run of that length, or one word in which no other comes back. Failing that, it says where in a word the letters are.
- A hint to flatten a sign that saves anything gives the same number as the sign list.
- On a phone, the signs and the hints come straight after the tablet, before the word list. Undo and Redo are fixed to the bottom corner, under Invent.
- Undo and Redo stay under the finger that presses them, on any screen, however far it's scrolled. On a wide one the page keeps its height for that, until some other move is made.
- With font sizes up to 24, on screens from 320 × 568 up, every dialog can be read by scrolling up and down alone. What stays in place covers half of it at most, so where the teacher's praise needs more, it follows the words. A word is broken between lines only if it's wider than the dialog.
- Work on one lesson, exercise or homework never changes another's signs or seal. An exercise's words, typed as homework, are a separate lesson with homework's clay.

### Drawings

- "Keep this shape" remembers the drawing for the sign's letters, in place of any earlier one, even if it wasn't changed. Cancel remembers nothing, and a shape from an earlier version is remembered only once it's kept again.
- A sign that's invented for exactly those letters, in any lesson, exercise or homework, starts with that drawing. It has the pigment that it would have had anyway, and one Undo takes it back.
- **Signs must still be told apart.** If the drawing looks like another sign in that list, or like the stock shape of another pigment, the new sign gets its stock wedges. The drawing stays remembered.
- The picture beside Invent is the one that the new sign gets, even in a tab that slept through a change to that drawing. The exception is a tab that slept through a change to that lesson's signs: its move is made on the latest, where the pigment or the shape may be taken.
- While a drawing is remembered for a sign's letters, reshaping it also offers "Forget my drawing", which forgets it and closes the dialog.
- Tabs share their drawings. Flattening, Undo and Redo don't change what's remembered, and Undo and Redo bring signs back just as they were.
- Remembering or forgetting changes no sign that already exists. Drawings never change a count, a seal or which signs can be invented.

### Exercises

- There are three grades, Easy, Middling and Hard, each numbered 1 to 100. An address such as `?exercise=hard-12` gives everyone the same words, clay and teacher's count, on every visit.
- Any other exercise address, even `Hard-12` or `hard-012`, opens lesson 1 and says that there's no such exercise. If an address also has `lesson` or `words`, they're ignored.
- Each exercise has twenty different, everyday words that are fit for a child. Together they use at least 800, and no two exercises share more than ten.
- Each is too long in plain letters. The teacher uses 4 to 12 signs that a pupil could invent, which save at least a quarter of the letters. Adding, flattening or swapping any one sign never beats the teacher.
- The clay holds the teacher's count plus 4 for Easy, and plus 2 otherwise.
- Grades are measured by a hasty pupil. He keeps inventing the sign that saves the most (on a tie the longest, then the first in the alphabet) until none saves anything or he has twelve, and never flattens. On Easy he earns gold, on Middling he fits but misses gold, and on Hard he doesn't fit.
- After an exercise, "Next lesson" leads to the next of its grade that has no seal, going round from 100 to 1, and is absent if there's none. After lesson 7, it opens the tablet house.

### The tablet house

- It shows each exercise as untouched, begun (it has signs but no seal), sealed or gold, and which is open now. A tally's "sealed" includes the gold ones.
- It lists in the same way all homework that was set in this browser, or has signs or a seal here. So a friend's leaves the list if its last sign is flattened before it's sealed.
- Homework is named by its first three words as they were given, and the list is in alphabetical order. Where two have the same name, the rest of their words are shown too.
- Earlier versions remembered only the last homework that was set. So what they saved before that is listed only if it has signs or a seal.
- It has a tab for each grade and one for homework, and starts at the one for what's open. Tab, the arrow keys, Home and End move among the exercises.
- Opening it changes no signs, seals or undo.

## Known limits

- **Twins can be drawn on purpose.** Reshaping sees through a wedge that's hidden under one longer wedge, but not one that's covered by several, such as two short ones end to end. Such twins differ only in pigment. A twin that an earlier version saved is kept too.
- **A hand-edited best is believed.** Only a seal's count is saved. So someone who edits their storage to say 20 gets a gold seal, and can never hand that lesson in again.
- **The teacher can be beaten** on a few exercises, and easily on homework of long words. A better search would change the clay of links that have been sent, and could take away seals that were earned on them.
- **The order of homework's words can change its clay.**
- **A save that can't be read at all looks like a first visit.**
- **Two tabs that save in the same instant can lose a move.**
- **In high contrast, only the tablet marks the signs and the picked letters.**
- **Large text leaves little room on the smallest phone.** At font size 24 on a screen of 320 × 568, the gauge and the letters box leave only about 150 pixels for the rest of the page.

## What's proved

These hold for any words and any signs, whenever the code gives an answer. The names in parentheses say where to find the claims, in site/src.

**The proofs cover the rules, and not the page around them.** It's only tested that the page applies each rule to the right lesson and letters, and draws the answer. The same goes for Undo and Redo, for saving to the browser and reading that back, and for sharing work between tabs.

### The tablet

- **Expanding the signs gives back the lesson, letter for letter,** for a reader who has only the marks on the tablet (`Tablet`, `Tablet.read_back`).
- **Each word is written with the fewest marks** that the current signs allow, and never with more than it has letters (`spell`, `Tablet`).
- **No sign depends on itself.** Each has one definition, which uses only letters and earlier signs, and as few of them as it can (`Tablet`).
- **Definitions count toward the space.** The count is one mark for each sign, plus the marks of the definitions and of the words (`Tablet.space`).
- The marks to be drawn are exactly those, in order: each sign with its definition, and then the words. A stroke comes before each sign that's defined and each word, and picking a mark picks the letters that it stands for (`cells_of`). Where the marks lie, and which stroke is double, are only tested.

### Signs and drawings

- A sign can be invented exactly when it's for 2 to 14 letters from A to Z that have no sign yet, and the list has fewer than 12. Inventing keeps the other signs, and can't crash. Flattening removes just its sign (`SignList`).
- No two signs in a list have the same letters, the same wedges or the same pigment. Each has 1 to 8 wedges, and none has another pigment's stock shape (`SignList`).
- Reshaping changes that sign's wedges and nothing else. It's refused exactly when the shape is blank, has over 8 wedges, or looks like another sign or another pigment's stock shape (`SignList.reshape`). Shapes with the same wedges always count as looking alike. Which others do is only tested: both that a hidden wedge is seen through, and that a new shape isn't refused.
- A new sign starts with your drawing exactly when it could be reshaped to that, and otherwise has stock wedges (`SignList.invent`). The drawing makes no difference to whether it can be invented, to any pigment or to the count (`drawings_are_only_for_show`).
- Remembering or forgetting a drawing affects only the drawing for those letters (`Drawings`).
- What's promised beside Invent comes true, if the signs haven't changed meanwhile: the new sign's wedges and pigment, the marks that it saves or wastes, or the reason that it's refused (`forecast`).
- What the list says that a sign saves or wastes is exactly the difference that flattening it makes (`worth`).

### Seals and progress

- A tablet is too long exactly when it has more marks than the clay holds. It earns gold exactly when it fits and is no longer than the teacher's (`Lesson.rating`). That every lesson and exercise can be played to gold is only tested.
- Handing in a tablet that's too long changes nothing. If it fits, the lesson keeps the lower of that count and its earlier best. Nothing but handing in changes a best, and none is more than the clay holds or less than a mark for each word (`Satchel`).
- **Each lesson, exercise and homework has its own signs and seal.** No two are saved under the same name, and changing one's signs or handing it in touches no other. Handing in or setting homework changes no signs (`Satchel`, `are_ids_apart`, `set_lesson`).
- An exercise is found exactly when its name, such as `hard-12`, is given letter for letter (`exercises.find`).
- The next exercise is the first after this one in its grade that has no seal, going round from 100 to 1. There's none exactly when all the others are sealed (`next_exercise`).
- Untouched, begun, sealed and gold mean what the rules above say (`standing`). The tallies are only tested.

### Homework and hints

- Homework that's accepted has the words that were given, which are 20 different ones of up to 14 letters. It doesn't fit in plain letters, and does fit with the teacher's signs, which a pupil could invent. Its clay is the size given above (`set_lesson`). That good homework is accepted, and how the text is split into words, are only tested.
- No later move makes the page forget homework that was set here (`Satchel`). Homework belongs in the tablet house exactly when it was set here, or has signs or a seal (`is_listed`). That the house then shows it, and in what order, is only tested.
- The clue in a hint to invent fits one run of letters, and no other (`clue_to`). Which sign a hint picks, its wording, and that following the hints leads to gold are only tested.

## What's checked as it runs

- Saved signs are held to the rules of `SignList` as they're read. A list that breaks them is left out, as is any other part that can't be read, and the rest is used. The next save keeps a copy of the text under `satchel.replaced`, or under `satchel.unread` if none of it could be read.
- Drawings are saved apart from the signs and seals, under `drawings`, and read in the same way: one that can't be read is left out, and the rest are used.
- A saved best outside the range above is ignored. One inside it is believed, since the signs that earned it aren't kept.

## What's only tested

- **That the drawing can be read.** In Chromium, reader.tests reads the tablet as a player must, by where each mark lies and by each sign's wedges, and counts the marks that are off the ruled lines. It expects one double stroke, before the first word, exactly when there are signs. That's done for all seven lessons, for twelve signs at once, on a phone, and after reshaping. The teacher's reading and the sign list are read in the same way.
- **Every rule about the exercises' words, signs, clay and grades, on all three hundred.** exercises.tests counts with the plain model, and tries every run in the words for the hasty pupil and for each swap. It also follows the hints from his signs to gold, and keeps a digest of every address's words, clay and count.
- That each hint for a teacher's sign, in every lesson and exercise, can be read in only one way.
- Exercise addresses, what the tablet house shows, its keys, that opening it changes nothing, that it lists what the last version saved, and the order of things on a phone.
- That marks keep their order and don't overlap, and that the slab lies under just those that fit, for every size of clay up to 280 marks.
- **That the page passes the proved functions the right words and signs, and shows what they return.** model.tests plays each lesson beside a plain model, and after every move compares the counts, the forecast, each sign's worth, wedges and pigment, undo, handing in and the seals. In lesson 1 it also keeps and forgets drawings.
- That drawings carry over to other lessons, exercises, homework and tabs, that Undo, Redo and flattening leave them alone, and that a shape which the last version saved still opens.
- That each of the seven lessons can be played to a gold seal, and that following the hints gets there from generated lists of signs.
- That every move builds on another tab's save, even one that this tab slept through, and that damage to one part of a save spares the rest.
- That no dialog, hint or highlight is left over from another lesson or a sign that has gone.
- That the widest words aren't cut off, on screens from 320 to 1280 pixels wide.
- That Undo and Redo don't move when they're pressed, on nine screens at three scroll positions, and where their keys work. Touch is Chromium's emulation, and no real phone has been tried.
- That every dialog can be read with large text. A test can't set the font size, so it shrinks the screen in proportion. Real font sizes up to 24 were tried by hand.
- Which characters separate homework's words, for every one in Unicode.
- That Back and Forward show the same as loading the address. A page that the browser brings back from its cache was tried only by hand.
- That the style sheets give each pigment a color of its own, on which wedges stand out, and make the gold seal gold. No test sees the colors as they're drawn.
- Dragging, tapping, scrolling and pinching; full storage; the teacher's praise; the number in a hint; and the reasons given for a refusal.

Two things have no test. That the words are everyday ones, rightly spelled, rests on a vocabulary that was written by hand, with no dictionary to check it against. And speed was measured by hand, in Chromium on a desktop machine, served locally: each exercise opened in under 0.2 s, and with all three hundred sealed the house opened in under 0.1 s. Its homework tab took 0.6 s for a hundred lists, since the teacher searches each afresh. With twelve drawn signs of eight wedges in every exercise, and 3,600 drawings remembered, an exercise opened in under 0.5 s, and inventing or keeping a shape took under 0.3 s.

## The code

The rules are in files with no vars or views: marks, spelling, tablet, signs, shapes, drawings, runs, layout, appraisal, advice, clues, search, homework, lessons, exercises, satchel and progress. The state is in game, stylus and history, and the rest are views, each with its own style sheet.

The exercises are in site/src/exercises.txt, a line each. The program in workshop/ composed them from its vocabulary.txt, and isn't part of the page. Don't replace that file with a later run's, since players have seals and links for these.

It uses Stet's look, icons, dialog, tabs, tooltips, shortcuts and extra/undo. It leaves out these parts:

- extra/data_table and extra/sortable, since the signs are a short list whose order is set by the rules, and mustn't be sorted or dragged.
- widgets/tabs for the shelf, since each lesson has an address, and so it's a row of links. The tablet house does use them.
- widgets/list_keys, since it moves along one axis, and the exercises are a grid of links.
- widgets/toasts, since each message belongs beside the control that it's about.
