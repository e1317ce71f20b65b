# Survey Question Bank

A search of tested survey questions that ranks each by the interview time it would really add. A
question about commuting takes 15 seconds, but first you have to ask everyone their age, the adults
whether they work, and the workers where.

It's a web page with no server, written in Stet. Stet's pages are experimental, and this one has
only been tried in Chromium. The 73 questions, their timings and the 240 people are all made up.

    stet run --watch    # serves it at http://127.0.0.1:8080, and needs Node 22.15 or later
    stet test
    stet prove

## Using it

- **Search** by words or by topic. Sort by the least added time, the most people asked, or the
  time for each answer that you'd get. A result that's found only thanks to its choices shows those
  that match a word of yours.
- **Add** a question to the tray. Its lead-ins come with it, and the rest are priced again.
- **Point** at a question, and the people in the street light up to show who'd be asked it.
- **Press a house** to sit in on its interview, and see why each person skips what they do.
- **Press a question's wording** to see who drops out on the way and where the time goes. There you
  can add a condition of your own, so that fewer people are asked. "Ask only these people" applies
  it, and stays in sight at the foot of the details.
- **Write a question** of your own, with choices or a written answer. It's used like any other, and
  labelled "Untested". Edit or delete it from its details, which show each choice's percentage.
- **Tick "Already known"** in a question's details if your records hold its answers. It's then
  labelled "Known", and takes no time.
- **Download** the tray as an interviewer's script. The tray is also saved in your browser.

`/` goes to the search, and Ctrl+Z and Ctrl+Shift+Z undo and redo. In a text field they undo your
typing. They leave the tray and its history alone while the question form is open, and from when you
choose a condition's lead-in until that's applied, discarded or put aside.

If the browser can't save, a warning lies along the top of the window, above any dialog, and can't be
dismissed. The tray, Undo and the download still work. Each later change tries to save them all, and
the warning goes when that works. **If another tab has saved meanwhile, this one stays unsaved,** even
once there's room, so as not to erase that tab's work. Download what you need from it, and reload.

## Your own questions

**Their figures rest on your guesses.** The seconds and the percentages are yours, and so is every
time and reach that follows from them. The answers are scattered with no regard to age, household or
any other answer, so a baby is as likely as anyone to own a bicycle.

- You can have 50. Each has a title of up to 40 characters that no other question has, ignoring
  case; a wording of up to 300; one of the bank's topics; 1 to 600 seconds; and a place, directly
  after any question or last. It takes a written answer, or has 2 to 12 choices, each with its own
  label of up to 40 characters and a whole percentage. Those add up to 100.
- Each text is one line, trimmed and not empty. Characters are counted as they're seen, so an emoji
  is one. Labels that differ only in case are different, as in the bank.
- Each choice gets its percentage of the 240 people, rounded down. Those left over go one each to
  the largest remainders, the earlier choice first on a tie. Who gives which answer changes only
  when that question's percentages do, or it gains or loses a choice.
- One with choices can be the lead-in of a condition on any later question. One with a written
  answer can't, and a visit makes up no words for it.
- The tray's untested minutes are those of your questions in the questionnaire, picked or pulled in.
- A choice is its row in the form. Typing over its label renames it, and your conditions follow.
  Removing the row loses the choice, even if a new row has the same label.
- An edit or a deletion is refused if a condition that remains would lose its lead-in or a ticked
  choice, or would come before its lead-in. A deleted question takes its pick, its mark and the
  conditions on it along. Moving or deleting one leaves the others in their order.
- Writing, which also picks the question, editing and deleting are each one step for Undo. Start
  over keeps your questions and the conditions on them.
- An edit saves only the fields that you changed, so another tab's edit to the rest stands. The
  choices count as one field. An edit to a question that has been deleted is refused.
- A condition that's being filled in is put aside if an edit or another tab changes its lead-in's
  choices, or takes that away. If that's undone, it's being filled in again. A pick or a condition
  that no longer fits is refused.
- Where one label could be taken for a list of others, as with Tea, Coffee and "Tea or Coffee", a
  condition puts its labels in quotes. A refusal words each condition as the tray does.
- A tab that still runs the page from before you could write questions drops them when it saves. So
  reload any that are open.
- If the bank loses the question that some of yours came after, they go last, in their order, and
  the notice names them. If it takes one's title or drops its topic, your question stays as it is,
  and its next edit has to choose another.

## Answers that you already have

- A known question is never asked, and adds no time of its own to any figure. Taking the mark off
  gives back every figure and the script.
- The record holds what each person would have answered, and isn't used for someone who'd have
  skipped the question. So a known question keeps its conditions, the bank's and yours, and still
  pulls in its lead-ins. Those take time unless they're known too.
- It's "Known for" those who reach it. The orders count them as its people, since you get their
  answers, so it comes last only if nobody reaches it.
- The street counts it neither as a pick nor as a lead-in that someone is asked. A visit shows its
  answer as "from records", or else why the person skips it.
- The script heads it "DON'T ASK: COPY FROM RECORDS". Any conditions follow as "COPY ONLY IF", since
  later questions rely on them.
- Ticking or unticking is one step for Undo. It doesn't pick the question, or apply or discard a
  condition that's being filled in.
- The marks are saved with the tray. Start over clears them all, even on your own questions. An edit
  keeps a question's mark, and a deletion takes it along.
- If the bank loses a marked question, the mark is left out, and the notice names it by its code.
- A tab that still runs the page from before there were marks drops them when it saves, and can't
  read a tray whose notice names one. So reload any that are open.

## What the brief left open

- Minutes are for the average household, whose members are interviewed one after another. Each
  figure is rounded by itself, so the parts may differ a little from their total.
- Every question is put to a person. Those about the home go to its one householder.
- Someone has to pass all of a question's conditions, and a lead-in that they skipped passes none.
- A typed word matches any word that it begins. It also matches its singular, as a whole word of
  three letters or more: the word less "s", less "es" after s, x, ch or sh, or with "y" for "ies".
  No other word form is guessed at, so "children" doesn't find "child", nor "cycling" "cycle".
- Questions that nobody in the sample reaches come last in every order, however cheap they are.
  They can still be added, and then their lead-ins take time.
- "Nobody could reach this" goes by the skip conditions alone. The page doesn't know that a retired
  17-year-old is unlikely. A question that's only too rare for the sample says that instead.
- A condition of your own also narrows the questions that follow from that one. It pulls in its
  lead-in, so it can make the interview longer, or bring two of the bank's conditions into a clash.
  If a clashing condition is on a lead-in that only yours pull in, the mark names each of yours that
  leads back to it, even where another would do so anyway.
- Choosing a lead-in starts from your condition on it, if the question has one, and applying replaces
  that. Otherwise it starts with nothing ticked, or the whole range.
- Add to tray and Keep as a pick apply the condition that's being filled in, as one step for Undo,
  unless nothing is ticked or it's as it started. So they do apply a range of yours that you've
  widened to the whole, which passes everyone who reaches that lead-in. "Ask only these people" also
  takes a new range that's still whole. Any other way out discards the condition.
- A saved condition keeps choices by their labels, and numbers by their values, even if their unit
  changes. If its lead-in no longer offers one of them, the whole condition is left out. The
  page once saved choices by place, and those are read by the order that they had then.
- sample.stet gives some answers by place, such as those to Main activity. Reordering those choices
  changes who gives each answer, unless it's edited to match.
- A new question in the bank redraws the sample, so the number of people and a saved tray's figures
  can change, with no notice. A tab that was opened before then doesn't have the question. It says
  that a pick of it doesn't fit the bank, and its next save takes the pick out for all tabs. So
  reload any that are open.
- A notice names each saved pick, condition or mark that's left out, or says that the tray couldn't
  be read. It stays through changes, Start over, Undo and reloads, until it's dismissed in any tab.
  Once the tray has been saved without something, putting that back in the bank doesn't restore it.
- Tabs share one tray. Undo stops at another tab's change to it, and never moves the budget.
- One lead-in can have several clashes. Those among the bank's own conditions are found first, since
  you can't drop them. Where a clash names two of yours, dropping only one may bring up another.
  So may dropping one that pulls a clash in, and that other clash may be the bank's alone.

## The rules, and how they're checked

These are **proved**, for any bank, sample and tray, of the functions in site/src/rules. The proofs
don't rule out that a function stops with an error, or is slow.

| Rule | Claimed by |
|-|-|
| A bank takes a question just when its code is new, it can be answered, its labels all differ, and its conditions name only answers that earlier questions offer. No condition is about a written answer. | `Bank`, `Bank.add` |
| Adding or removing a pick, a condition or a mark changes nothing else in the tray, except that a new condition replaces yours on the same question and lead-in. | `Draft.pick`, `unpick`, `narrow`, `widen`, `set_known` |
| Putting a tray back, as Undo does, leaves the budget and the notice alone. It's refused just when the tray isn't the one that was expected. | `Draft.swap_tray` |
| The picks that are priced are just the saved ones that the bank has, each once. | `Draft.picks_in` |
| Each question keeps all its conditions, and gains just those of yours that fit. Yours never let through someone whom the bank's would stop. A range includes both its ends. | `draft.narrowed`, `Filter.new`, `Condition.between` |
| However the bank is edited, a condition that this page saved either passes just the choices with the labels that you ticked, or the numbers that you chose, or isn't applied. It's still applied if its lead-in comes first and offers them all. | `draft.keeps_its_answers`, `outlasts_other_edits` |
| The form for a lead-in that you have a condition on starts with just that condition's answers. Applying it unchanged leaves the same people asked every question. A form that has only been opened gives a pick nothing to apply. | `ConditionForm.new`, `reopening_changes_no_reach` |
| Fitting a saved tray to the bank keeps just what fits, and lists all the rest as left out. Dismissing takes just what was shown off that list. | `Draft.fit`, `dismiss` |
| The questionnaire has the picks and the lead-ins that they need, and nothing else. Each comes once, after its lead-ins. | `routing.pull_in` |
| A shared lead-in is counted once for each person who hears it: the total is the sum, over people, of the questions that each is asked. | `Survey.total_seconds` |
| A household's time is the sum of its members', and the households add up to the total. | `Survey.seconds_by_home` |
| A question's added time is the total with it, less the total without. It's never negative, and it's zero for one that's already pulled in. | `Survey.added_seconds` |
| Minutes are rounded to the nearest hundredth. | `words.hundredths_each` |
| A reach count is the number of sample people who pass every condition on the way. | `Survey.reach` |
| A question's list of who's left has just the conditions on the way, in the interview's order. Each count is of those who pass all so far, and the last is the reach. | `funnel.stages` |
| A visit finds a reason to skip just when the person doesn't reach the question. The reason is an answer that fails, to a lead-in that they reached. | `clashes.first_closed_gate` |
| A question is judged out of reach just when no answers at all would reach it. | `clashes.judge` |
| The conditions in a clash are on the question's way, no answer passes them together, and each is needed for the clash. If you dropped all of yours that clash, someone could reach the question, unless a clash is shown that has only the bank's. | `clashes.judge` |
| Where a clashing condition is on a lead-in that the bank's conditions alone wouldn't pull in, the clash has just those of yours that lead back to it. If someone could reach the question without your conditions, each clash has at least one of them. | `clashes.judge` |
| The results are the questions that were found, less those in the questionnaire. They have their true time and reach, and are in the chosen order, with those that nobody reaches last. Time per answer is compared in whole milliseconds. | `ranking.rank` |
| Before it's put into words, the script has the questionnaire's questions, and its conditions lead to each just the people who reach it. The known ones are set to be copied, and the rest to be asked. | `script.entries` |
| The bank that's priced has just the bank's questions, with their conditions unchanged, and one for each of yours. So the rules above hold with your questions too. | `own.merged`, `Bank.insert` |
| Each choice gets its percentage of the whole sample, asked or not, rounded down, and those left over go to the largest remainders, the earlier first. Everyone has an answer. | `shares.counts`, `scatter` |
| Your questions change nobody's answers to the bank's. Who gives which answer to one of yours changes only with its list of percentages. | `own.answering` |
| Writing, editing or deleting a question changes nobody's answer to another. If all your conditions fit the bank, it changes who reaches another only where it is or was among that one's lead-ins. | `Draft.write`, `rewrite`, `delete`, with `bystanders.other_answers_stay`, `other_reaches_stay` |
| An edit that's saved keeps every condition, and each still fits and passes the same choices, even if they're renamed. A write, edit or deletion that's refused changes nothing. | `Draft.rewrite`, `write`, `delete` |
| A deletion is refused just when another question has a condition about it. Otherwise it takes out just the question, its pick, its mark and the conditions on it. | `Draft.delete` |
| Start over clears the picks and the marks, and keeps your questions and just the conditions on them. | `Draft.start_over` |
| The untested time is that of the questionnaire's Untested questions, for those who hear each. | `Survey.untested_seconds` |
| Just the marked questions are known. Marks change neither who reaches a question nor which lead-ins it pulls in. | `Bank.knowing`, `routing.marks_change_no_route` |
| In all the times above, a known question takes none, and any other takes each person what it would with no marks. | `Survey.question_seconds`, `survey.marks_spare_just_the_known` |
| The street counts someone as asked a question just when they reach it and it isn't known. | `Respondent.outcome` |
| Taking off the mark that you just made gives back the same tray. Writing or editing a question leaves the marks alone. | `Draft.set_known`, `write`, `rewrite` |

The proofs don't cover what the page hands to these functions, or how their answers are worded and
drawn. These are **only tested**:

- That the page shows the figures for your tray. Page tests read its figures, lists, bars and street
  back, and compare them with sums done by hand or with a plain model that interviews each person in
  turn. In sessions.tests, the model follows the page through picks, conditions of your own, marks,
  undo and reloads.
- That a question of yours is priced and shown with the seconds, words and choices that you saved,
  and that it counts as Untested.
- That your questions all survive each time the tray is opened or saved.
- That taking a mark off leaves no trace when you've made other changes in between.
- The script's text, including its question numbers and whether it says ASK or DON'T ASK. An
  interviewer in the tests has only that text, and has to ask the same people as the model, and
  nobody a known question.
- The words for conditions, clashes and times, and the figures that a view works out for itself,
  such as what's left of the budget or what sharing saves.
- The form for a question: its limits and messages, that what's saved is what you changed, and that
  a row stays the same choice when you type over its label.
- That an edit is refused only when it has to be, which conditions a refusal names, and the order of
  the questions. rules/own_sessions.tests compares these with a plain model.
- That the answers to your questions are spread over the street, and unrelated to each other.
- Putting questions last when the bank loses their place, and that an open screen stays with its
  question as others come and go.
- Which ways out of a question's details apply its form, in leaving.tests, and that the form's boxes
  and range show your condition.
- Telling your conditions from the bank's.
- Saving the tray in the browser, sharing it between tabs, and undo. tabs.tests tries each change
  against another tab's save. If two tabs save within a few milliseconds, one change can be lost.
- That the page warns whenever a reload would lose a change, in unsaved.tests, and that the warning
  is in sight on each screen, in screens.tests.
- Putting labels to the conditions in a tray that was saved by place.
- The notice of what was left out: its words, that it stays, and telling that a tray can't be read.
- That the undo keys work on each screen, and that the focus stays in sight, in screens.tests.
- That the button that applies a condition is in sight and uncovered, in applying.tests.
- That the undo keys change nothing from any control of a form, in filling_in.tests.
- Finding questions by words, reading the bank's file and making up the sample.

These are **checked at run time**: that a saved tray has the right shape, a budget of 1 to 20, and
at most 50 questions of yours with sound choices, or else it starts empty with a notice; that a view
only asks about questions that the bank has; and that a condition from the form fits the bank.

## The code

| In site/src | |
|-|-|
| rules/ | Types and plain functions, with the claims |
| data/ | The bank, in questions.txt, the sample, and the choices that old trays refer to |
| desk.stet, attention.stet | The saved draft and what follows from it, and what's being looked at |
| keys.stet | The keyboard's shortcuts |
| views/ | One file for each part of the page |

The page uses Stet's look, data_table, dialog, toasts, tooltips, shortcuts, range_slider, undo and
icons. It leaves out some parts that might seem to fit:

- data_table's own search and sorting, since the order is one of the proved rules.
- toasts for the notice of what was left out, which is a list that's saved with the tray, and has to
  go when another tab dismisses it. Nor are they used for the warning of unsaved changes, since a
  toast can always be dismissed.
- sortable, since the skip conditions rely on the bank's order.
- tree_view, since lead-ins are shared, and so don't form a tree.
- combobox, since the search filters the table in place, and a condition's lead-in is picked from
  two groups, which a plain select shows. So does a question's place, where the order matters.
- forms that edit a `Draft`, since a question's checks span its fields and the other questions, and
  have to run again on the newest saved tray. So they're a plain function in rules/.
