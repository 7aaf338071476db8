# Reviews

## 2027-01-09, at 2da45b8

**No bug found.**

### What I tried

The built page ran in Chromium, with mouse, touch and key events, beside a model of the rules that I wrote apart from the project's.

- About 1,300 random steps in two tabs, over a lesson, two exercises and homework: inventing, flattening, hints, keeping and forgetting drawings, Undo, Redo, handing in and reloading. After each, I read both tablets back from their wedges, and compared the counts and each sign's worth, shape and pigment.
- All 300 exercises, against the model alone: clay, grade, and every single swap of a sign. I also read the vocabulary through.
- Double clicks and taps, Ctrl+Z inside dialogs, and picking and drawing on seven screens from 320 to 1366 pixels wide, including a phone on its side.
- Homework of twenty 14-letter words (set in under 0.2 s), of one-letter words, and of runs that overlap themselves. Odd separators, odd addresses, and Back.
- Full storage, a save cut short, a frozen tab, and a tab brought back from the browser's page cache. Both tabs caught up.

### For the owner to decide

I saw each of these, and each could be what you want. The likeliest to hurt a player come first. "The post" is one wedge from row 1, column 3 to row 5, column 3.

1. **Keeping an unchanged shape loses a drawing, without warning.** Invent IGHT in lesson 1. Invent it in Easy 2, and keep the post for it. Back in lesson 1, open IGHT's stock shape and press "Keep this shape". IGHT in Easy 3 now starts with stock wedges, and Undo doesn't bring the post back. README.md allows it. Should stock wedges replace a drawing?
2. **A remembered drawing can be passed over, and nothing says why.** Keep the post for IGHT in lesson 1. In Easy 2, keep the post for ING, and invent IGHT. It gets stock wedges, as README.md says, though the ticket says that it starts with the drawing. Should the page explain?
3. **A shape can be refused for a sign that isn't there.** With IGHT as the only sign, draw three full-height posts in columns 1, 3 and 5. The page says "That shape belongs to another sign", since it's a stock shape that isn't in use yet.
4. **A save that can't be read looks like a first visit.** Seal lesson 1, cut the last 20 characters off `satchel`, and reload. The signs and the seal are gone, with no message. The next move copies the text to `satchel.unread`, which the page never offers back.
5. **A tab that missed another's save can mislead.** I got this only by writing the storage behind the page's back.
   - With ING, IGHT and OUND on the screen in lesson 1, and RING also saved, "Hand it in" records the screen's 68 and not the saved 67, and the teacher's reading isn't shown. README.md says that each move is made on the latest signs. Is handing in a move?
   - If the missed save gave ING the post, keeping the post for IGHT closes the dialog and remembers the drawing, but leaves IGHT as it was, with no message.
6. **A broken homework link is explained only when the page loads.** Open `?words=cat,bat`, cancel, choose lesson 2, and go Back. Lesson 1 shows under the homework's address, with no message.
7. **The order of homework's words can change its clay.** Hard 63's words, typed as homework, get room for 104 and a teacher's count of 99. In alphabetical order they get 107 and 102.
8. **The teacher can be beaten on exercises too.** In Middling 5, OLD, UNDER, DER, UN, OLDER, ER and LENDER take 95 marks, against "Teacher’s best 96". My model also beat Easy 96 and Middling 89 by one, and none of the seven lessons. No rule is broken, but "Known limits" names only homework.

The three known limits that you've settled are as README.md gives them: I drew twins, had a hand-edited best of 20 believed, and beat the teacher on homework by two marks.
