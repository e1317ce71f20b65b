# Survey Question Bank

This page helps someone who designs a questionnaire to choose among tested survey questions. It
ranks each by the interview time that it would really add. A question about commuting takes 15
seconds, but first you have to ask everyone their age, the adults whether they work, and the workers
where. Those earlier questions are its *lead-ins*.

You add questions to a *tray*, where they're your *picks*. The page pulls in their lead-ins, and runs
100 sample households through the skip conditions. The 73 questions, their timings and the 240
people are all made up.

## Running it

The page is written in Stet, has no server, and keeps your tray in your browser. You need Stet, and
Node 22.15 or later.

    stet run --watch    # serves the page at http://127.0.0.1:8080
    stet test           # takes several minutes, and needs Chromium
    stet prove          # proves the claims

## Pricing a questionnaire

Start with an empty tray.

1. Choose the topic **Commuting**, and find the result whose row of labels ends in Journey time. It
   adds 1.10 min for the average household, and 93 people are asked it.
2. Press **Add** beside Way of getting to work. The tray now has that pick and its lead-ins, which
   are Age, Main activity and Place of work. Together they take 1.16 min.
3. Look at Journey time again. Its lead-ins are already in the tray, so it now adds only 0.17 min,
   "down from 1.10".
4. Add it. The total is 1.33 min, and the tray says that asking shared lead-ins only once saves
   0.93 min.

From there you can go on in several ways.

- **Search** by words, and sort by the least time, the most people or the time per answer.
- **Point at a question** to light up the people in the street who'd be asked it, or **press a
  house** to sit in on its interview.
- **Press a question's wording** to open its details, which show who drops out and where the time
  goes. There you can add a condition so that fewer people are asked, or tick **Already known** if
  your records hold the answers.
- **Write a question** of your own, which you can edit or delete from its details.
- **Download the questionnaire** as an interviewer's script.

`/` goes to the search, and Ctrl+Z and Ctrl+Shift+Z undo and redo.

## The rules

### Time and reach

- Someone *reaches* a question if they pass all its conditions. A lead-in that they skipped passes
  none. Questions about the home go to its one householder.
- Minutes are for the average household, whose members are interviewed one after another. Each
  figure is rounded by itself, so the parts may differ a little from their total.
- Questions that nobody in the sample reaches come last in every order, however cheap they are.
  They can still be added, and then their lead-ins take time.

### Search

- A typed word matches any word that it begins. It also matches its singular, as a whole word of
  three letters or more: the word less "s", less "es" after s, x, ch or sh, or with "y" for "ies".
- A result that's found only thanks to its choices shows those that match.

### Your conditions

- A condition of yours also narrows the questions that follow from that one. It pulls in its
  lead-in, so it can make the interview longer. A question with a written answer can't be a lead-in.
- Choosing a lead-in starts from your condition on it, and applying replaces that. If you have none,
  the form starts with nothing ticked, or the whole range.
- "Ask only these people" applies the form, even with a whole range, and stays in sight at the foot
  of the details. Add to tray and Keep as a pick apply it too, unless nothing is ticked or it's as
  it started. Any other way out discards it.
- The form is *put aside* if an edit or another tab changes its lead-in's choices, or takes the
  lead-in away. It comes back if that's undone.
- Where a label could be taken for a list of others, as with Tea, Coffee and "Tea or Coffee", a
  condition's labels are put in quotes, in a refusal as in the tray.

### Clashes

- "Nobody could reach this" means that the conditions on the way clash, so that no answers would
  pass them all. A question that's only too rare for the sample says that instead.
- One lead-in can have several clashes. Those among the bank's conditions are found first, since you
  can't drop them.
- A condition of yours can pull in a lead-in that brings a clash with it. The clash then names each
  of yours that leads back to it, even where another would do so anyway.

### Your own questions

- A question of yours is picked when you write it, and is labelled "Untested". The tray's untested
  minutes are those of your questions, whether they're picked or pulled in.
- It goes directly after any question, or last. It has one of the bank's topics, and a title that no
  other question has, ignoring case.
- It has choices, or else a written answer, for which a visit makes up no words. Each choice has its
  own label, in which case matters, and a whole percentage, which the details show. The percentages
  add up to 100.
- Each choice gets its percentage of the 240 people, rounded down. Those left over go one each to
  the largest remainders, the earlier choice first on a tie. Who gives which answer changes only
  when that question's list of percentages does.
- A choice is its row in the form. Typing over its label renames it, and your conditions follow.
  Removing the row loses the choice, even if a new row has the same label.
- An edit or a deletion is refused if a condition that remains would lose its lead-in or a ticked
  choice, or would come before its lead-in. A deleted question takes along its pick, its mark and
  the conditions on it.

### Answers that you already have

- Ticking "Already known" *marks* a question, without picking it. It's then labelled "Known", is
  never asked, and takes no time itself.
- The record holds what each person would have answered, and is used only for those who reach the
  question. So it keeps all its conditions, and pulls in its lead-ins, which take time unless
  they're known too.
- It's "Known for" those who reach it, and the orders count them as its people. The street counts
  nobody as asked it, and a visit shows its answer as "from records".
- The script heads it "DON'T ASK: COPY FROM RECORDS", and gives any conditions as "COPY ONLY IF".

### Undo and Start over

- Each change to the picks, your conditions, your questions or the marks is one step for Undo, and
  so is a pick together with its condition. The budget is no part of that.
- In a text field, the undo keys undo your typing. They leave the tray alone while the question form
  is open, or a condition is being filled in and hasn't been put aside.
- Start over clears the picks, the marks and your conditions on the bank's questions. It keeps your
  questions and the conditions on them.

### Saving, and other tabs

- Each change is saved at once, and all tabs share the one tray. Undo stops at another tab's change.
- An edit saves only the fields that you changed, so another tab's edit to the rest stands. A change
  is refused if it's about a question or a choice that another tab has taken away.
- If the browser can't save, a warning lies along the top, above any dialog, and can't be dismissed.
  You can go on working. Each later change tries to save them all, and the warning goes when that
  works.

### When the bank changes

- A saved condition keeps choices by their labels, and numbers by their values. It's left out whole
  if its lead-in no longer offers one of them. Choices that an older page saved by place are read by
  the order that they had then.
- If the bank loses the question that some of yours came after, they go last, in their order. If it
  takes one's title or drops its topic, your next edit of that one has to choose another.
- A notice names each pick, condition or mark that was left out and each question that went last, or
  says that the tray couldn't be read. It stays until it's dismissed in any tab.

## Limits

### Sizes

- The budget is from 1 to 20 minutes.
- You can have 50 questions of your own. Each takes 1 to 600 seconds, and has 2 to 12 choices if it
  has any.
- A title or a label has up to 40 characters, and a wording up to 300. Each is one line, trimmed and
  not empty. Characters are counted as they're seen, so an emoji is one.

### What the figures can't tell you

- **Your questions' figures rest on your guesses.** Their answers are scattered with no regard to any
  other, so a baby is as likely as anyone to own a bicycle. The percentages hold among all 240
  people, and not among those who are asked.
- Clashes go by the skip conditions alone, so the page doesn't know that a retired 17-year-old is
  unlikely. Dropping one condition that a clash names may bring up another clash, even one that's
  the bank's alone.
- Editing the bank can change a saved tray's figures with no notice. A new question redraws the
  sample, a new unit keeps a condition's numbers, and reordering choices that sample.stet gives by
  place, such as Main activity's, changes who gives each answer.

### How work can be lost

- A tab that runs an older page or bank may drop the questions, marks or picks that it doesn't know,
  or fail to read or save the tray, so reload it.
- **A tab that couldn't save stays unsaved if another has saved meanwhile,** so as not to erase that
  tab's work. Download what you need from it, and reload.
- If two tabs save within a few milliseconds, one change can be lost. If two edit the same question's
  choices, the later save replaces them all.
- Once the tray is saved without something, putting that back in the bank doesn't restore it. A tray
  that can't be read is kept in the browser as `draft.unread`, but the page can't restore that.
- Escape closes the question form at once, and what you typed is gone.
- Closing the details, or choosing another lead-in, discards an unapplied condition without a word.
- Delete doesn't ask first, and can't be undone after a reload.

### Rough edges

- Stet's pages are experimental, and this one has only been tried in Chromium.
- The search guesses at no other word forms, so "children" doesn't find "child". Nor does it find a
  word in the middle of text that has no spaces, such as Japanese.
- Two titles or labels can differ only by a doubled space, and then look the same.
- The toast that says that a question stays as a lead-in covers the Download button for about 5 s.
- Many clashes on a long chain of lead-ins slow the page, and a change can then take seconds.
- In high-contrast mode, the street's people and the bars aren't drawn, though the figures are.

## What is proved

These rules are proved of the functions in site/src/rules, for any bank, sample and tray. The proofs
don't rule out that a function stops with an error, or is slow. The brief's three rules come first.

| Rule | Claimed by |
|-|-|
| **A shared lead-in is counted once for each person who hears it.** The total is the sum, over people, of the questions that each is asked. | `Survey.total_seconds` |
| **A reach count is the number of sample people who pass every condition on the way.** | `Survey.reach` |
| **A question is judged out of reach just when no answers would reach it, and comes with the conditions that clash.** They're on its way, no answer passes them together, and each is needed for the clash. | `clashes.judge` |
| If you dropped all your conditions that clash, someone could reach the question, unless a clash is shown that has only the bank's. A clash that you pull in has just those of your conditions that lead back to it. If someone could reach the question without your conditions, each clash has one of them. | `clashes.judge` |
| The questionnaire has just the saved picks that the bank has, and the lead-ins that they need. Each comes once, after its lead-ins. | `Draft.picks_in`, `routing.pull_in` |
| A question's added time is the total with it, less the total without. It's never negative, and it's zero for one that's already pulled in. | `Survey.added_seconds` |
| The results are the questions that were found, less those in the questionnaire. They have their true time and reach, and are in the chosen order. Time per answer is compared in whole milliseconds. | `ranking.rank` |
| A household's time is the sum of its members', and the households add up to the total. The untested time is that of the questionnaire's Untested questions. Minutes are rounded to the nearest hundredth. | `Survey.seconds_by_home`, `untested_seconds`, `words.hundredths_each` |
| The list of who's left has just the conditions on the way, in the interview's order. Each count is of those who pass all so far, and the last is the reach. | `funnel.stages` |
| A visit finds a reason to skip just when the person doesn't reach the question. The reason is an answer that fails, to a lead-in that they reached. | `clashes.first_closed_gate` |
| Before it's put into words, the script has the questionnaire's questions, and leads to each just the people who reach it. The known ones are set to be copied, and the rest to be asked. | `script.entries` |
| Just the marked questions are known. They take no time, and the street counts nobody as asked them. Marks change no reach, no lead-in and no other question's time. | `Bank.knowing`, `Survey.question_seconds`, `Respondent.outcome`, `marks_change_no_route`, `marks_spare_just_the_known` |
| Each question keeps all its conditions, and gains just those of yours that fit. Yours never let through someone whom the bank's would stop. A range includes both its ends. | `narrowing.narrowed`, `Filter.new`, `Condition.between` |
| A form starts with just the answers of your condition on its lead-in, and applying it unchanged changes no reach. A form that has only been opened gives a pick nothing to apply. | `ConditionForm.new`, `reopening_changes_no_reach` |
| However the bank is edited, a condition that this page saved passes just the labels or numbers that you chose, or else isn't applied. It's applied if its lead-in comes first and offers them all. | `keeps_its_answers`, `outlasts_other_edits` |
| Fitting a saved tray to the bank keeps just what fits, and lists all the rest as left out. Dismissing takes just what was shown off that list. | `Draft.fit`, `dismiss` |
| Adding or removing a pick, a condition or a mark changes nothing else, except that a new condition replaces yours on the same question and lead-in. Taking off the mark that you just made gives back the same tray. | `Draft.pick`, `unpick`, `narrow`, `widen`, `set_known` |
| Putting a tray back, as Undo does, leaves the budget and the notice alone. It's refused just when the tray isn't the one that was expected. | `Draft.swap_tray` |
| Start over clears the picks and the marks, and keeps your questions and just the conditions on them. | `Draft.start_over` |
| A bank takes a question just when its code is new, it can be answered, its labels all differ, and its conditions name only answers that earlier questions offer. No condition is about a written answer. | `Bank`, `Bank.add` |
| The bank that's priced has just the bank's questions, unchanged, and one for each of yours. So the rules above hold with your questions too. | `own.merged`, `Bank.insert` |
| Each choice gets its percentage of the whole sample, rounded as the rules say, and everyone has an answer. Who gives which answer changes only with the list of percentages. Your questions change nobody's answers to the bank's. | `shares.counts`, `scatter`, `own.answering` |
| Writing, editing or deleting a question changes nobody's answer to another. If all your conditions fit the bank, it changes who reaches another only where it is or was among that one's lead-ins. | `Draft.write`, `rewrite`, `delete`, `other_answers_stay`, `other_reaches_stay` |
| An edit that's saved keeps every condition and mark, and each condition still fits and passes the same choices. A write, an edit or a deletion that's refused changes nothing. | `Draft.rewrite`, `write`, `delete` |
| A deletion is refused just when another question has a condition about it. Otherwise it takes out just the question, its pick, its mark and the conditions on it. | `Draft.delete` |

## What is only tested

The proofs don't cover what the page hands to those functions, or how their answers are worded and
drawn. All of the following is only tested.

- **The page shows the figures for your tray.** Tests read them back, with the words for conditions,
  clashes and times, and compare them with sums done by hand or with a plain model that interviews
  each person in turn. That includes what a view works out itself, such as what sharing saves.
- **The script's text is right.** An interviewer in the tests has only that text, and has to ask the
  same people as the model, and nobody a known question.
- **The search finds the right questions,** the bank's file is read correctly, and the sample makes
  sense.
- **Your conditions are told from the bank's.** Their form shows what you saved, is applied by the
  right ways out, and is put aside when it should be.
- **The question form keeps to its limits,** and saves what you changed. Your question is priced and
  shown as you saved it, counts as Untested, and is in the place that you chose. Its answers are
  spread over the street, and are unrelated to another's.
- **An edit is refused only when it has to be,** and a refusal names the right conditions.
- **A mark that's taken off leaves no trace,** even after other changes.
- **The tray is saved, shared between tabs and undone** without losing your questions or another
  tab's work, and the page warns whenever a reload would lose a change.
- **An old or damaged tray opens** as the rules say, and the notice has the right words and stays.
- **The screens behave.** The undo keys work on each, and do nothing in a form. What's open stays
  with its question. The focus, the warning and the button that applies a condition stay in sight.

The page also checks three things as it runs. A saved tray has to have the right shape, a budget of 1
to 20 and at most 50 questions with sound choices, or it starts empty with a notice. A view may only
ask about questions that the bank has, and a condition from the form has to fit the bank.

## The code

| In site/src | What it holds |
|-|-|
| rules/ | These are types and plain functions, with their claims. Longer proofs are in the files that end in _lemmas, and in bystanders.stet. |
| data/ | This has the bank, in questions.txt, the sample, and the choices that old trays refer to. |
| saving.stet, history.stet | These keep the draft in the browser, and run Undo. |
| desk.stet | This derives every figure from the draft, and has the changes that views ask for. |
| attention.stet, keys.stet | These have what's being looked at, and the keyboard's shortcuts. |
| views/ | Each part of the page has a file, with its styles and its tests beside it. |
| *.tests | These page tests span several views, and each is named for its subject. |
| testing/ | This has the page tests' shared helpers, and their plain model. |

In the code, the *draft* is all that's saved, and its *tray* is the part that Undo puts back. An *own*
question is one that the designer wrote. A *filter* is the saved form of a condition of theirs, and a
*gate* is any condition on the way to a question.

The page uses Stet's look, data_table, dialog, toasts, tooltips, shortcuts, range_slider, undo and
icons. It leaves out some parts that might seem to fit.

- It doesn't use data_table's search or sorting, since the order is one of the proved rules.
- The notice and the warning aren't toasts. The notice is saved with the tray and has to go when
  another tab dismisses it, and the warning mustn't be dismissed.
- It has no sortable, since the skip conditions rely on the bank's order, and no tree_view, since
  lead-ins are shared and so don't form a tree.
- It has no combobox, since the search filters the table in place, and a plain select shows the two
  groups of lead-ins, and the order of places.
- The question form isn't one of Stet's forms that edit a `Draft`, since its checks span its fields
  and the other questions, and have to run again on the newest saved tray.
