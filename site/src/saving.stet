// Keeps the draft in the browser, where other tabs may change it at any time.
import storage
import ./data/library
import ./data/old_trays
import ./rules/draft { Draft }
import ./rules/own { OwnQuestion }

// What's stored may not fit the bank, so it's read through `current` and written through `save`.
live stored = storage.slot("draft", Draft {}, shows_notice: false)

// Each save includes the changes of any that failed before it.
pub live is_unsaved = @stored.has_failed

// Stored text that can't be read is shown as an empty draft with a notice, which `save` then makes
// a part of the draft. If that save fails, the text is still there, but needs no second notice.
live needs_unreadable_notice = @stored.is_unreadable and not @stored.has_failed

pub live current = opened(@stored.value, is_unreadable: @needs_unreadable_notice)

// Another tab may have saved without this one hearing, so this starts from the newest draft.
pub fn save<R: Owned, E>(make_change: pure fn(edit Draft) -> R fails E) -> R fails E {
  @stored.read_again()
  if @needs_unreadable_notice { @stored.set(@current) }

  @stored.change(it => {
    it = opened(it)
    make_change(edit it)
  })
}

fn opened(take draft: Draft, is_unreadable: Bool = false) -> Draft {
  old_trays.upgrade(edit draft)
  draft.settle(library.file.bank)
  draft.fit(own.merged(library.file.bank, draft.questions))
  if is_unreadable { draft.left_out.push(:tray) }
  draft
}

// A change is stale if it's about a question or a choice that another tab has taken away, which
// this tab may not have heard. The draft is then left as it was found.
pub type Attempt = made(before: Draft, after: Draft) | stale(found: Draft)

pub fn save_unless_stale<E>(make_change: pure fn(edit Draft) fails E) -> Attempt fails E {
  shown = copy @current.questions
  save(it => attempt(edit it, shown, make_change))
}

// `shown` has the designer's questions as they were on the screen. If those are still the newest,
// the change can't be stale.
fn attempt<E>(
  edit draft: Draft,
  shown: [OwnQuestion],
  make_change: pure fn(edit Draft) fails E,
) -> Attempt fails E {
  found = copy draft
  make_change(edit draft)
  if found.questions == shown or fits_the_bank(draft) { return :made(found, copy draft) }
  draft = copy found
  :stale(found)
}

// Opening takes out whatever doesn't fit, so a tray fits just when opening it changes nothing.
fn fits_the_bank(draft: Draft) -> Bool { opened(draft).tray() == draft.tray() }
