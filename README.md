# The Schoolboy's Sign List

This is a word puzzle that runs in a browser. You're a pupil at a scribal school, with more homework than clay: twenty words have to go on one small tablet, and in plain letters they spill off it. You invent wedge-shaped signs for runs of letters, such as ING or EAR, until the whole lesson fits.

## Starting it

You need Stet, and Node 22.15 or later. Run this in the project's folder, and open http://127.0.0.1:8080.

    stet run --watch

Stet's pages are experimental, and this one has been tried only in Chromium.

## How to play

Every letter takes one mark on the clay. A sign also takes one mark, however many letters it stands for, but first it has to be defined at the top of the tablet. So a sign pays only if its letters come up often enough.

Lesson 1 opens with 106 marks, and room for 72. Type each of these in the box under "Invent a sign for", and press Enter.

| Type | The words change by | The definitions change by | The marks come to |
|-|-|-|-|
| IGHT | −24 | +5 | 87 |
| ING | −16 | +4 | 75 |
| OUND | −12 | +5 | 68, which fits |
| RING | −4 | +3 | 67, which is the teacher's best |

IGHT saves three marks in each of eight words, and its definition takes five. RING's takes only three, since it's spelled with R and the sign for ING. Now press "Hand it in". The teacher reads your tablet back, and gives it the gold seal.

- You can also **invent** a sign by dragging across letters, in the word list or on the tablet, or by tapping the first and the last. The page says beforehand what the sign would save.
- **Flatten** a sign that no longer earns its place, or take a move back with Undo. If you're stuck, ask an older pupil for a hint.
- **Reshape** a sign by pressing its picture in the list, and draw your own wedges. The page remembers your drawing for the next time that you invent those letters.

The shelf at the top has seven lessons. Its **+** sets homework from twenty words of your own, which you can send to a friend by its address. The **tablet house**, at the end of the shelf, has three hundred exercises and all your homework. Your signs, drawings and seals are kept in the browser.

## What's proved

These hold for any words and any signs, whenever the code gives an answer. The names in parentheses say where to find the claims, in site/src, and the rules that they mention are given further down. **The proofs cover the rules, and not the page around them,** which is only tested.

### The tablet

- **Expanding the signs gives back the lesson, letter for letter,** for a reader who has only the marks on the tablet (`Tablet`, `Tablet.read_back`).
- **Each word is written with the fewest marks** that the current signs allow, and never with more than it has letters (`spell`, `Tablet`).
- **No sign depends on itself.** Each has one definition, which uses only letters and earlier signs, and as few of them as it can (`Tablet`).
- **Definitions count toward the space.** The count is one mark for each sign, plus the marks of the definitions and of the words (`Tablet.space`).
- The marks to be drawn are exactly those, in order. A stroke comes before each definition and each word, and picking a mark picks the letters that it stands for (`cells_of`). Where the marks lie, and which stroke is double, are only tested.

### Signs and drawings

- A sign can be invented exactly when the rules allow it and its letters have no sign yet. Inventing keeps the other signs, and can't crash. Flattening removes just its sign (`SignList`).
- No two signs in a list have the same letters, wedges or pigment, and none has another pigment's stock shape (`SignList`).
- Reshaping changes that sign's wedges and nothing else. Every sign has 1 to 8 wedges. A shape is refused exactly when it's blank, has more than that, or looks like another sign or another pigment's stock shape (`SignList.reshape`). Shapes with the same wedges always look alike. It's only tested that a hidden wedge is seen through, and that a new shape isn't refused.
- A new sign starts with your drawing exactly when it could be reshaped to that, and otherwise has stock wedges (`SignList.invent`). The drawing makes no difference to whether it can be invented, to any pigment or to the count (`drawings_are_only_for_show`).
- Remembering or forgetting a drawing affects only the drawing for those letters (`Drawings`).
- The forecast beside Invent comes true, if the signs haven't changed meanwhile. That covers the new sign's wedges and pigment, the marks that it saves or wastes, and the reason for a refusal (`forecast`).
- What a sign is said to save or waste is exactly the difference that flattening it makes (`worth`).

### Seals and progress

- A tablet is too long exactly when it has more marks than the clay holds. It earns gold exactly when it fits and is no longer than the teacher's (`Lesson.rating`).
- Handing in a tablet that's too long changes nothing. If it fits, the lesson keeps the lower of that count and its earlier best. Nothing but handing in changes a best, and none is more than the clay holds or less than a mark for each word (`Satchel`).
- **Each lesson, exercise and homework has its own signs and seal.** No two are saved under the same name, and changing one's signs or handing it in touches no other. Handing in or setting homework changes no signs (`Satchel`, `are_ids_apart`, `set_lesson`).
- An exercise is found exactly when its name, such as `hard-12`, is given letter for letter (`exercises.find`).
- The next exercise is the one that the rules give, if there is one (`progress.next_exercise`). Untouched, begun, sealed and gold mean what the rules say (`standing`). The tallies are only tested.

### Homework and hints

- Homework that's accepted has the words that were given, and keeps the rules for its words and its clay. It doesn't fit in plain letters, and does fit with the teacher's signs, which a pupil could invent (`set_lesson`). It's only tested that good homework is accepted, and how the text is split into words.
- No later move makes the page forget homework that was set here (`Satchel`). Homework belongs in the tablet house exactly when the rules say so (`is_listed`).
- The clue in a hint to invent fits one run of letters, and no other (`clue_to`). Which sign a hint picks, and its wording, are only tested.

## What's only tested

- **The page applies each rule to the right words and signs, and shows the answer.** model.tests plays each lesson beside a plain model. After every move it compares the counts, the forecast, each sign's worth, wedges and pigment, Undo, Redo and the seals.
- **The tablet can be read as it's drawn.** reader.tests reads it as a player must, by where each mark lies and by each sign's wedges. That's done for all seven lessons, for twelve signs at once, on a phone and after reshaping, and also for the teacher's reading and the sign list. For every size of clay up to 280 marks, the marks keep their order without overlapping, and the slab lies under just those that fit.
- **All three hundred exercises keep the rules for their words, signs, clay and grades.** exercises.tests counts with the plain model, and keeps a digest of every address's words, clay and count.
- **Every lesson and exercise can be played to gold.** The hints lead there from generated signs in the lessons, and from the hasty pupil's in the exercises. Each hint for a teacher's sign can be read in only one way.
- **Work is saved, and shared between tabs.** Every move builds on another tab's save, even one that this tab slept through. Tests also cover damaged and full storage, drawings that carry over, a save from before the tablet house, and one from before drawings were remembered.
- **Each address opens the right lesson.** Back and Forward show what loading the address does, and no dialog, hint or highlight outlasts its lesson or its sign.
- **The page fits the screen.** The widest words aren't cut off from 320 to 1280 pixels, and Undo and Redo stay still on nine screens at three scroll positions. Every dialog can be read with large text, which a test imitates by shrinking the screen.
- **The controls do what the rules say.** That includes the example above, dragging, tapping, scrolling, pinching, the keys, the tablet house, the praise, the reasons for a refusal, and every Unicode character as a separator of words.
- **The style sheets give each pigment a color of its own,** on which wedges stand out, and make the gold seal gold. No test sees the colors as they're drawn.

Some things have no test. Real font sizes up to 24, a drag with the right mouse button, and a page that the browser brings back from its cache were tried by hand. Touch is Chromium's emulation, and no real phone has been tried. The exercises' vocabulary was written by hand, with no dictionary to check it against.

Speed was measured by hand too, in Chromium on a desktop machine. Each exercise opened in under 0.2 s, and with all of them sealed the house opened in under 0.1 s. Its homework tab took 0.6 s for a hundred lists, since the teacher searches each afresh. With twelve drawn signs in every exercise and 3,600 drawings remembered, an exercise opened in under 0.5 s, and inventing or keeping a shape took under 0.3 s.

## The rules

These settle what the brief in SPEC.md left open.

### Counting marks

- A letter or a sign takes one mark. A definition takes one for its sign, plus those that spell it out.
- The strokes between words are free, and so is the double one that comes before the first word when there are signs. A word may run on to the next row.
- A sign stands for 2 to 14 letters from A to Z, and white space around them is ignored. A lesson can have 12 signs, and one that wastes space is allowed.
- The sign list is kept shortest first, and "earlier" means earlier in that list. So a definition can use any sign that fits inside it, whichever was invented first. Flattening a sign rewrites the definitions that used it.

### Seals and hints

- Only a tablet that fits can be handed in, and a lesson keeps the fewest marks that it was handed in with. The seal is gold if that's no more than the teacher's count, which is the best that a search found.
- After an exercise, "Next lesson" leads to the next of its grade that has no seal, going round from 100 to 1, and is absent if there's none. After lesson 7, it opens the tablet house.
- A hint to invent a sign fits one run only. It names two words that share no other run of that length, or one word in which no other comes back. Failing that, it says where in a word the letters are.
- A hint to flatten a sign that saves anything gives the same number as the sign list.

### Shapes and drawings

- A sign has 1 to 8 wedges, and no two signs may have the same wedges or the same pigment. The twelve stock shapes are kept for the signs that would be given them. A wedge that's hidden under a longer one doesn't make a new shape.
- "Keep this shape" remembers the drawing for the sign's letters, in place of any earlier one, even if it wasn't changed. While one is remembered, reshaping also offers "Forget my drawing", which forgets it and closes the dialog.
- A sign that's invented for exactly those letters, in any lesson, exercise or homework, starts with that drawing and its usual pigment. If the drawing looks like another sign in that list, or like another pigment's stock shape, the sign gets its stock wedges, and the drawing stays remembered.
- Flattening, Undo and Redo don't change what's remembered, and remembering or forgetting changes no sign that already exists. Drawings never change a count, a seal or which signs can be invented.

### Undo and Redo

- Undo and Redo bring signs back just as they were, and one Undo takes back a new sign together with its drawn wedges. They last until the page is reloaded, or another tab changes that lesson's signs.
- Their keys are Ctrl+Z and Ctrl+Shift+Z, which work even from the letters box while it's empty. The keys change no signs while the cursor is in the box and there's anything in it, or a dialog is open.
- The buttons stay under the finger that presses them, on any screen, however far it's scrolled. On a phone they're fixed to the bottom corner, under Invent. On a wider screen the page keeps its height until some other move is made.

### Homework

- Homework is 20 different words of up to 14 letters, for which some sign saves something. Its clay holds the teacher's count, plus an eighth of what the teacher saved.
- Commas and all of Unicode's white space separate its words, in the form and in an address. Any other character that isn't a letter from A to Z is refused, even one that can't be seen.

### Exercises

- There are three grades, Easy, Middling and Hard, each numbered 1 to 100.
- Each exercise has twenty different, everyday words that are fit for a child. Together they use at least 800, and no two exercises share more than ten.
- Each is too long in plain letters. The teacher uses 4 to 12 signs that a pupil could invent, which save at least a quarter of the letters. Adding, flattening or swapping any one sign never beats the teacher.
- The clay holds the teacher's count plus 4 for Easy, and plus 2 otherwise.
- Grades are measured by a hasty pupil. He keeps inventing the sign that saves the most (on a tie the longest, then the first in the alphabet) until none saves anything or he has twelve, and never flattens. On Easy he earns gold, on Middling he fits but misses gold, and on Hard he doesn't fit.

### The tablet house

- The house shows each exercise as untouched, begun (it has signs but no seal), sealed or gold, and which is open now. A tally's "sealed" includes the gold ones.
- It lists in the same way all homework that was set in this browser, or has signs or a seal here. So a friend's leaves the list if its last sign is flattened before it's sealed.
- Homework is named by its first three words as they were given, and the list is in alphabetical order. Where two have the same name, the rest of their words are shown too.
- It has a tab for each grade and one for homework, and starts at the one for what's open. Tab, the arrow keys, Home and End move among the exercises.
- Opening it changes no signs, seals or steps to undo.

### Addresses

- An address such as `?exercise=hard-12` gives everyone the same words, clay and teacher's count, on every visit. Any other exercise address, even `Hard-12` or `hard-012`, opens lesson 1 and says that there's no such exercise. Either way, a `lesson` or `words` beside it doesn't change what opens.
- A broken homework link opens the form, with its words and the reason.
- An address that's reached by Back or Forward shows what it does when it's loaded. So any other dialog, hint or typed letters go, but Undo is kept.

### Saved work and tabs

- Work on one lesson, exercise or homework never changes another's signs or seal. An exercise's words, typed as homework, are a separate lesson with homework's clay.
- Tabs share their signs and drawings, and each move is made on the latest that were saved.
- A new sign gets the picture that was beside Invent, even in a tab that slept through a change to that drawing. The exception is a tab that slept through a change to that lesson's signs, where the pigment or the shape may now be taken.
- A save is checked each time that it's read. A list of signs that breaks the rules is left out, as is a drawing or any other part that can't be read, and the rest is used. A best is ignored if it's more than the clay holds, or less than a mark for each word.
- Signs and seals are saved under `satchel`, and drawings under `drawings`. The next save keeps a copy of damaged text under that name with `.replaced` added, or with `.unread` if none of it could be read.
- Versions before the tablet house remembered only the latest homework that was set, so their other homework is listed only if it has signs or a seal. A shape from before drawings were remembered stays on its sign, and is remembered once it's kept again.

### Screens and dialogs

- On a phone, the signs and the hints come straight after the tablet, before the word list.
- A click outside the homework form or a drawing does nothing. Cancel and Escape discard what's in them and remember nothing, and a drawing is also dropped if its sign or its lesson goes.
- With font sizes up to 24, on screens from 320 × 568 up, every dialog can be read by scrolling up and down alone. What stays in place covers half of it at most, so where the teacher's praise needs more, it follows the words. A word is broken between lines only if it's wider than the dialog.

## Known limits

- **The teacher can be beaten** on a few exercises, and easily on homework of long words. A better search would change the clay of links that have been sent, and could take away seals that were earned on them.
- **The order of homework's words can change its clay.**
- **Twins can be drawn on purpose.** Reshaping sees through a wedge that's hidden under one longer wedge, but not one that's covered by several, such as two short ones end to end. Such twins differ only in pigment. A twin that an earlier version saved is kept too.
- **A hand-edited best is believed,** since only a seal's count is saved. Someone who edits their storage to say 20 gets a gold seal, and can never hand that lesson in again.
- **A save that can't be read at all looks like a first visit.**
- **Two tabs that save in the same instant can lose a move.**
- **In high contrast, only the tablet marks the signs and the picked letters.**
- **Large text leaves little room on the smallest phone.** At font size 24 on a screen of 320 × 568, the gauge and the letters box leave only about 150 pixels for the rest of the page.

## Working on the code

    stet prove      # proves the claims
    stet test       # runs the tests, some of which need Chromium
    stet release    # writes the site to site/dist

The page is in site/src. Its rules are in files with no vars or views: marks, spelling, tablet, signs, shapes, drawings, runs, layout, appraisal, advice, clues, search, homework, lessons, exercises, satchel and progress. Its shared state is in the files below. The rest are views, which keep their own dialogs and hints in vars, and most have a style sheet of the same name.

- address.stet reads and spells every address, and so decides which lesson is open.
- saves.stet owns the two stores in the browser.
- undo_trails.stet keeps each lesson's steps for Undo and Redo.
- game.stet has the open lesson's signs, tablet and moves.
- stylus.stet has the letters that are typed, picked or pointed at.
- afresh.stet starts the views afresh after Back, Forward or a change of lesson. Read it before you add a dialog.
- undo_buttons.stet draws Undo and Redo, and holds the page still around them.

site/screens.css lists the layouts, and names the screen sizes that the style sheets use.

Tests are filed by subject, under the name of the file that they test or else of the subject, such as tabs.tests or phone.tests. They import helpers from four files only. play.tests has the steps and questions, samples.tests has words, shapes and saves, model.tests has the plain model, and reader.tests reads the tablet. Keep those last two apart from the code that they check.

The exercises are in site/src/exercises.txt, a line each. The program in workshop/ composed them from its vocabulary.txt, and isn't part of the page. Don't replace that file with a later run's, since players have seals and links for these.

The page uses Stet's look, icons, dialog, tabs, tooltips, shortcuts and extra/undo. It leaves out these parts:

- It has no extra/data_table or extra/sortable, since the signs are a short list whose order is set by the rules, and mustn't be sorted or dragged.
- The shelf isn't widgets/tabs, since each lesson has an address, and so it's a row of links. The tablet house does use them.
- The exercises don't use widgets/list_keys, since it moves along one axis, and they're a grid of links.
- It has no widgets/toasts, since each message belongs beside the control that it's about.
