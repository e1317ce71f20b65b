# Reviews

## 2027-01-09, of b548caf

One bug, which loses a saved question. No wrong figure was found.

### Bug: Ctrl+Z after removing a choice deletes an earlier question, and Save makes that final

**Input,** from a first visit:

1. Write Has a bicycle: 6 s, with Yes 30 and No 70. Save it.
2. Start writing Pets: 10 s, with Cat 50, Dog 30 and Fish 20.
3. Press the × beside Fish by mistake, and then Ctrl+Z to get the row back.
4. It doesn't come back, so add Fish 20 again, and Save.

**Right answer:** both questions are saved. Ctrl+Z should bring back the row, or do nothing. In this
form's text fields it undoes what you just did in the form, so nobody would expect it to delete
another question.

**What it did:** step 3 deleted Has a bicycle from the saved tray. Nothing in the form changed, and
the only sign was on the dimmed page behind it. After step 4 there's only Pets, and neither Undo nor
Redo brings Has a bicycle back. Ctrl+Z straight after pressing "A written answer" deletes it too.
screens.tests expects the keys to reach the tray from this form, but doesn't go on to Save.

### For the owner to decide

README.md names each of these gaps. Each was tried, and could hurt a user.

1. **Should a known question still charge for its lead-ins?** Add Way of getting to work, and mark
   it as known. The total goes from 1.16 to 0.93 min, and not to 0.00. Age, Main activity and Place
   of work are still asked, only to decide whose record to copy.
2. **May a rollback lose saved work?** Add Falls and mark Age (0.05 min). Load the page from before
   marks (e60340a), move the budget, and load today's again. It's 0.21 min, with no notice. If the
   tray's notice names a lost mark, the older page says that it can't read the tray, and its first
   save replaces it, own questions included. The old text stays in the browser as `draft.unread`,
   but the page can't restore it. An older tab that was only left open did no harm, despite what
   README.md says: its saves were refused, with "Your changes couldn't be saved on this device."
3. **Should an edit to the bank change a saved tray's meaning with no notice?** With Employee and
   Self-employed swapped, Weekly hours "only if Self-employed" goes from 25 people to 86. With Wait
   for an appointment changed to weeks, "up to 7 days" becomes "up to 7 weeks".
4. **Should one tab's save drop another's without a word?** Open Edit on a question with Cat 50 and
   Dog 50. In a second tab, save 10 and 90. In the first, rename Cat and save: it's 50 and 50 again.
   Also, two tabs timed to press Add in the same millisecond lost a pick in 10 tries of 10.
5. **Should percentages hold among those who are asked?** They're shared among all 240. Three
   questions with Yes 50, each only if Falls is Yes, had 5, 3 and 4 of the same 8 people say Yes.

README.md doesn't name these smaller ones:

- Escape closes a filled-in question form at once, and what was typed is gone.
- The toast "Age stays as a lead-in…" covers the Download button for about 5 s.
- Many clashes slow the page. With 50 of the largest questions in a chain before Main activity, Add
  takes 0.4 s. That's 1.1 s with one clashing condition near the chain's start, and 4.3 s with five.
  With a contrived 147 conditions that mostly clash, it's 28 s.

### What was tried

All of it was on the built page, in Chromium.

- 678 random steps of picks, marks, conditions, writing, moving, renaming, deleting, Start over,
  Undo, Redo and reloads, beside a separately written model. The totals, reaches, households, street,
  three orders, clash marks and a sample of the scripts all agreed. In these runs, each new
  question with choices gave 100% to one of them.
- Double presses, the ends of a range, Undo under a half-made condition, removing a choice above a
  ticked one, markup, emoji and right-to-left text, odd searches, and a phone's width.
- Two tabs editing and marking one question, full storage, an unreadable tray, and a bank that had
  lost a marked question, a place and a topic.
