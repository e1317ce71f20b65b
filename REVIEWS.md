# Reviews

## 2027-01-09, of b548caf

One bug, which loses a saved question. No wrong figure was found.

### Bug: Ctrl+Z after removing a choice deletes an earlier question, and Save makes that final

**Input,** from a first visit:

1. Write Has a bicycle: 6 s, with Yes 30 and No 70. Save it.
2. Start writing Pets: 10 s, with Cat 50, Dog 30 and Fish 20.
3. Press the × beside Fish by mistake, and then Ctrl+Z to get the row back.
4. It doesn't come back, so add Fish 20 again, and Save.

**Right answer:** both questions are saved. Ctrl+Z should bring back the row, or do nothing. In this
form's text fields it undoes what you just did in the form, so nobody would expect it to delete
another question.

**What it did:** step 3 deleted Has a bicycle from the saved tray. Nothing in the form changed, and
the only sign was on the dimmed page behind it. After step 4 there's only Pets, and neither Undo nor
Redo brings Has a bicycle back. Ctrl+Z straight after pressing "A written answer" deletes it too.
screens.tests expects the keys to reach the tray from this form, but doesn't go on to Save.

### For the owner to decide

README.md names each of these gaps. Each was tried, and could hurt a user.

1. **Should a known question still charge for its lead-ins?** Add Way of getting to work, and mark
   it as known. The total goes from 1.16 to 0.93 min, and not to 0.00. Age, Main activity and Place
   of work are still asked, only to decide whose record to copy.
2. **May a rollback lose saved work?** Add Falls and mark Age (0.05 min). Load the page from before
   marks (e60340a), move the budget, and load today's again. It's 0.21 min, with no notice. If the
   tray's notice names a lost mark, the older page says that it can't read the tray, and its first
   save replaces it, own questions included. The old text stays in the browser as `draft.unread`,
   but the page can't restore it. An older tab that was only left open did no harm, despite what
   README.md says: its saves were refused, with "Your changes couldn't be saved on this device."
3. **Should an edit to the bank change a saved tray's meaning with no notice?** With Employee and
   Self-employed swapped, Weekly hours "only if Self-employed" goes from 25 people to 86. With Wait
   for an appointment changed to weeks, "up to 7 days" becomes "up to 7 weeks".
4. **Should one tab's save drop another's without a word?** Open Edit on a question with Cat 50 and
   Dog 50. In a second tab, save 10 and 90. In the first, rename Cat and save: it's 50 and 50 again.
   Also, two tabs timed to press Add in the same millisecond lost a pick in 10 tries of 10.
5. **Should percentages hold among those who are asked?** They're shared among all 240. Three
   questions with Yes 50, each only if Falls is Yes, had 5, 3 and 4 of the same 8 people say Yes.

README.md doesn't name these smaller ones:

- Escape closes a filled-in question form at once, and what was typed is gone.
- The toast "Age stays as a lead-in…" covers the Download button for about 5 s.
- Many clashes slow the page. With 50 of the largest questions in a chain before Main activity, Add
  takes 0.4 s. That's 1.1 s with one clashing condition near the chain's start, and 4.3 s with five.
  With a contrived 147 conditions that mostly clash, it's 28 s.

### What was tried

All of it was on the built page, in Chromium.

- 678 random steps of picks, marks, conditions, writing, moving, renaming, deleting, Start over,
  Undo, Redo and reloads, beside a separately written model. The totals, reaches, households, street,
  three orders, clash marks and a sample of the scripts all agreed. In these runs, each new
  question with choices gave 100% to one of them.
- Double presses, the ends of a range, Undo under a half-made condition, removing a choice above a
  ticked one, markup, emoji and right-to-left text, odd searches, and a phone's width.
- Two tabs editing and marking one question, full storage, an unreadable tray, and a bank that had
  lost a marked question, a place and a topic.

## 2027-01-09, second review, of 6277f47

The code is as the review above found it. This one found a second way into that review's bug, and
one small bug of wording. No wrong figure was found.

### Bug: Ctrl+Z while ticking a condition also deletes a saved question for good

This is the harm above, reached from a question's details and not from the question form.

**Input,** from a first visit:

1. Add Weekly hours. Then write Pets: 5 s, with a written answer. Save it.
2. Open Weekly hours, and add a condition on Main activity. Tick Self-employed.
3. Tick Employee by mistake, and press Ctrl+Z.
4. It's still ticked, so untick it, and press "Ask only these people".

**Right answer:** the condition is saved, and Pets is still there, or can be got back. README.md
does let Undo act behind a half-made condition, but here it takes a written question for good, while
the designer is correcting something else.

**What it did:** step 3 deleted Pets from the saved tray, and left both boxes ticked. After step 4,
neither Undo nor Redo brings Pets back.

### Bug, small: a refusal words two different conditions the same

**Input:** write Drink, after Age, with Tea 40, Coffee 40 and "Tea or Coffee" 20. Add General health
only if Drink is Tea or is Coffee, and Born abroad only if it's the third choice. Try to delete Drink.

**Right answer:** `‘Tea’ or ‘Coffee’` for one, and `‘Tea or Coffee’` for the other, as the tray has
them. README.md says that a condition puts such labels in quotes, and gives this very example.

**What it did:** the refusal lists `“Drink: Tea or Coffee” (on General health)` and
`“Drink: Tea or Coffee” (on Born abroad)`.

### For the owner to decide

README.md names the first two gaps, and not the rest. Each was tried.

1. **Should a ticked condition be dropped without a word?** Try a commuting study, open Journey time,
   tick Self-employed under Main activity, and close. Nothing is saved. At 1366 × 650, "Ask only these
   people" can be hidden behind the footer, whose one button is "Remove from my picks". Also, tick a
   condition on one lead-in, then one on another, and press Add to tray: only the second is kept.
2. **Should a second condition on a lead-in start blank, if it replaces the first?** Weekly hours only
   if Self-employed reaches 25. Choose Main activity again, and no box is ticked. Tick Employee to add
   them, and it's 86 employees with no self-employed, where both would be 111.
3. **May a tab that was open before the bank grew take out what's new?** Add a question, Streams
   films, to questions.txt, and pick it in a new tab. The old tab says that the pick doesn't fit the
   bank, and both its next save and Dismiss remove it for all tabs. After a save, the new tab too says
   that Streams films doesn't fit the bank, which has it. Unlike above, the old tab isn't refused.
4. **Should a new question in the bank change the sample?** With that one question added at the end,
   the street has 218 different people in place of 240. A saved commuting study goes from 1.71 to
   1.64 min, with no notice.
5. **Is one warning enough when saves fail?** With storage full, write Pets, and it warns. Free the
   storage, and save from a second tab. The first tab still can't save, and once its warning is
   dismissed, it gives no other. Two more questions written there were gone on reload, with Pets.

Smaller ones:

- Delete asks nothing and says nothing, and after a reload it can't be undone.
- "Main  activity", with two spaces, is accepted as a title, and is shown just like the bank's.
  Two labels can differ in that way too.
- Japanese has no spaces, so 持って doesn't find あなたは自転車を持っていますか.
- In high-contrast mode, the street's people and the bars aren't drawn. The figures can be read.

### What was tried

All of it was on the built page, in Chromium.

- 40 random trays with conditions, marks and 15 own questions of 2 to 12 choices and mixed
  percentages, beside a separately written model, whose people were read from the page's visits. These
  all agreed: the shares, visits and their reasons to skip, the details' counts and costs, the examples
  for rare questions, the notes under each result, what removing a pick frees, what sharing saves,
  and the budget's figures.
- All 123 results at once, huge and oddly written numbers, flag emoji, composed input, and searches
  in French, German and Hindi.
- Changing a question's choices and kind under its open details, with Undo and Redo. Dropping a
  condition while filling in another, and dragging a range past its other end and out of the dialog.
- Double taps, a held Enter, Ctrl+Z with Caps Lock and on a Russian keyboard, Escape in stacked
  dialogs, Back after another tab's change, short windows and dark mode.
