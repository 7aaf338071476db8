# Reviews

## 2027-01-09, second review, at c956926

**One bug found.**

### The bug

**On a phone, Undo moves from under the finger, and a second tap hands the tablet in or leaves the lesson.**

- **Input.** On a touch screen of 390 × 844, open lesson 1 with nothing saved. Invent IGHT, ING, OUND and RING, for 67 marks. Swipe up until Undo is about halfway down the screen. Tap Undo, and tap the same spot again.
- **The right answer.** Two moves are taken back, which leaves IGHT and ING, 75 marks and no seal. The player pressed Undo twice, as the ticket's case 3 does, and neither scrolled nor asked to hand anything in.
- **What it did.** The first tap takes back RING, and the page scrolls by itself, so that Undo is 47 pixels lower. The second tap presses "Hand it in". The teacher reads the tablet, and lesson 1 is saved as "done in 68 marks", which Undo can't take back. If the 67 marks were handed in beforehand, the second tap presses "Next lesson", and lesson 2 opens.
- **Redo moves too,** the other way. After three Undos, three taps on the spot where Redo was bring back only one sign.

It happened with 0.2, 0.5 and 1.5 s between the taps, at 360 × 740 and 320 × 568 too, and in lesson 5. It depends on how far the page is scrolled: at 390 × 844 it went wrong with Undo 169, 296, 400 and 422 pixels from the top, and right at 507 and 586. It didn't happen in my one try each at 412 × 915, 820 × 1180 and 844 × 390. No signs are lost. This was Chromium's touch emulation, and no real phone was tried.

### What else I tried

The release build ran in Chromium, and I kept to what the review below doesn't list.

- Saves made by playing three earlier versions (ee76f79, a8d8c47 and c3daba8), then opened in this one, with the old tab still open, and after restarting the browser. The signs, shapes, seals and homework were all there.
- Storage that's blocked, which the page reports while play goes on, and storage that another tab clears.
- The main steps of the ticket's cases, which gave its counts and shapes.
- The keyboard for inventing, flattening, Undo, Redo, hints and handing in, a drag that ends outside its word, high contrast and large text.
- Homework pasted with tabs, Windows line ends, numbering, invisible characters, emoji and markup, and 100,000 words of it.
- Following the hints on 36 lists of homework. Each reached the teacher's count, and no sign that was hinted wasted marks.

### For the owner to decide

I saw each of these. The likeliest to hurt a player come first.

1. **On homework of long words, the teacher loses to the hasty pupil.** You've settled that he can be beaten, but it took no thought on five of the six lists that I wrote, by 3 to 9 marks. Set GRANDMOTHER GRANDFATHER GRANDDAUGHTER GRANDSON GRANDPARENT GRANDCHILDREN STEPMOTHER STEPFATHER STEPDAUGHTER STEPSON STEPBROTHER STEPSISTER GODMOTHER GODFATHER GODDAUGHTER MOTHER FATHER DAUGHTER BROTHER SISTER. Then THER, DAUGHTER, GRAND, STEP, FATHER, MOTHER, SISTER, GOD and BROTHER take 100 marks, against "Teacher’s best 104".
2. **Large text hides the teacher's reading on a phone.** With the browser's font size at 24 on a screen of 360 × 640, hand in lesson 1 with ING, IGHT and OUND. The praise stays on top of 523 of the dialog's 586 pixels, so no word shows, and half of "Back to the tablet" is cut off.
3. **Ctrl+Z does nothing straight after a sign is typed.** Type IGHT, press Enter and then Ctrl+Z, and IGHT stays. It works after clicking Invent, or picking the letters with the mouse.
4. **Words with non-breaking spaces between them are refused,** and text that's copied from a web page can have those. The form counts "1 of 20 words", and says that “HEAR HEARD HEART HEARTH EA” has something in it besides the letters A to Z, though nothing else can be seen.
5. **In high contrast, the word list shows neither the picked letters nor the signs.** Force the system's colors, and type NAT in lesson 7. The tablet still shows both.
6. **Two tabs that save within about 10 ms can lose a move, even in different lessons.** Invent ING in lesson 3 and OUT in lesson 4 at once, and ING is gone, with no message. Only a script is that quick: nothing was lost at 20 ms or more.

## 2027-01-09, at 2da45b8

**No bug found.**

### What I tried

The built page ran in Chromium, with mouse, touch and key events, beside a model of the rules that I wrote apart from the project's.

- About 1,300 random steps in two tabs, over a lesson, two exercises and homework: inventing, flattening, hints, keeping and forgetting drawings, Undo, Redo, handing in and reloading. After each, I read both tablets back from their wedges, and compared the counts and each sign's worth, shape and pigment.
- All 300 exercises, against the model alone: clay, grade, and every single swap of a sign. I also read the vocabulary through.
- Double clicks and taps, Ctrl+Z inside dialogs, and picking and drawing on seven screens from 320 to 1366 pixels wide, including a phone on its side.
- Homework of twenty 14-letter words (set in under 0.2 s), of one-letter words, and of runs that overlap themselves. Odd separators, odd addresses, and Back.
- Full storage, a save cut short, a frozen tab, and a tab brought back from the browser's page cache. Both tabs caught up.

### For the owner to decide

I saw each of these, and each could be what you want. The likeliest to hurt a player come first. "The post" is one wedge from row 1, column 3 to row 5, column 3.

1. **Keeping an unchanged shape loses a drawing, without warning.** Invent IGHT in lesson 1. Invent it in Easy 2, and keep the post for it. Back in lesson 1, open IGHT's stock shape and press "Keep this shape". IGHT in Easy 3 now starts with stock wedges, and Undo doesn't bring the post back. README.md allows it. Should stock wedges replace a drawing?
2. **A remembered drawing can be passed over, and nothing says why.** Keep the post for IGHT in lesson 1. In Easy 2, keep the post for ING, and invent IGHT. It gets stock wedges, as README.md says, though the ticket says that it starts with the drawing. Should the page explain?
3. **A shape can be refused for a sign that isn't there.** With IGHT as the only sign, draw three full-height posts in columns 1, 3 and 5. The page says "That shape belongs to another sign", since it's a stock shape that isn't in use yet.
4. **A save that can't be read looks like a first visit.** Seal lesson 1, cut the last 20 characters off `satchel`, and reload. The signs and the seal are gone, with no message. The next move copies the text to `satchel.unread`, which the page never offers back.
5. **A tab that missed another's save can mislead.** I got this only by writing the storage behind the page's back.
   - With ING, IGHT and OUND on the screen in lesson 1, and RING also saved, "Hand it in" records the screen's 68 and not the saved 67, and the teacher's reading isn't shown. README.md says that each move is made on the latest signs. Is handing in a move?
   - If the missed save gave ING the post, keeping the post for IGHT closes the dialog and remembers the drawing, but leaves IGHT as it was, with no message.
6. **A broken homework link is explained only when the page loads.** Open `?words=cat,bat`, cancel, choose lesson 2, and go Back. Lesson 1 shows under the homework's address, with no message.
7. **The order of homework's words can change its clay.** Hard 63's words, typed as homework, get room for 104 and a teacher's count of 99. In alphabetical order they get 107 and 102.
8. **The teacher can be beaten on exercises too.** In Middling 5, OLD, UNDER, DER, UN, OLDER, ER and LENDER take 95 marks, against "Teacher’s best 96". My model also beat Easy 96 and Middling 89 by one, and none of the seven lessons. No rule is broken, but "Known limits" names only homework.

The three known limits that you've settled are as README.md gives them: I drew twins, had a hand-edited best of 20 believed, and beat the teacher on homework by two marks.
