// Repairs a draft as it's opened, since the bank may have changed under it, and keeps the list of
// what that has cost the designer.
part of draft

// Something that was saved and has been left out: a pick by its code, a filter, a whole tray that
// couldn't be read, or by its code, the place of one of the designer's questions or a mark.
pub type Loss = pick(Text) | filter(Filter) | tray | place(Text) | mark(Text)

// Puts each question last whose place the bank no longer has, and adds that to `left_out`. This
// comes before `fit`, since a question that moves may leave its filters behind.
pub fn Draft.settle(edit self, bank: Bank) {
  var questions: List<OwnQuestion> = @questions.sorted_by(it => it.rank(bank))
  for edit question in questions {
    if not question.is_adrift(bank) { continue }
    question.after = none
    @left_out.push_unique(:place(question.code()))
  }

  @questions = questions
}

spec fn Draft.has_misfit(self, bank: Bank, loss: Loss) -> Bool {
  match loss {
    :pick(code) => @picks.has(code) and bank.find(code) is none
    :filter(filter) => @filters.has(filter) and filter.place_in(bank) is none
    :mark(code) => @known.has(code) and bank.find(code) is none
    :tray | :place(_) => false
  }
}

// Moves whatever doesn't fit this bank from the tray to `left_out`.
pub fn Draft.fit(edit self, bank: Bank) {
  claim @picks == old @picks.filter(code => bank.find(code) is not none)
  claim @filters == old @filters.filter(it => it.place_in(bank) is not none)
  claim @known == old @known.filter(code => bank.find(code) is not none)
  claim every loss: Loss {
    @left_out.has(loss) == (old @left_out.has(loss) or (old self).has_misfit(bank, loss))
  }

  claim @budget_minutes == old @budget_minutes and @questions == old @questions

  losses = @picks.filter(code => bank.find(code) is none).map(code => Loss.pick(code))
    + @filters.filter(it => it.place_in(bank) is none).map(it => Loss.filter(it))
    + @known.filter(code => bank.find(code) is none).map(code => Loss.mark(code))
  for done, loss in losses {
    invariant every it: Loss {
      @left_out.has(it) == (old @left_out.has(it) or losses[..done].has(it))
    }

    if not @left_out.has(loss) { @left_out.push(loss) }
  }

  @picks.retain(code => bank.find(code) is not none)
  @filters.retain(it => it.place_in(bank) is not none)
  @known.retain(code => bank.find(code) is not none)
}

// Another tab may have added a loss that this one hasn't shown, so only those that were seen go.
pub fn Draft.dismiss(edit self, seen: [Loss]) {
  claim every loss: Loss {
    @left_out.has(loss) == (old @left_out.has(loss) and not seen.has(loss))
  }

  claim self == Draft { ..old self, left_out: @left_out }

  @left_out.retain(loss => not seen.has(loss))
}
