// What the page says while it has changes that it couldn't save.
import random
import test_tabs { BrowserTab, css, open_tab, role, wait }
import ../testing/designer {
  Typed, expect_in_sight, picks, press, titles, toggle_known, total, write,
}
import ../testing/saves { save_draft, save_text, saved_draft }

with test_tabs

fn is_warned(tab: BrowserTab) -> Bool { tab.texts(role(:alert)).any(it => it.contains("saved")) }

fn dismiss_all(tab: BrowserTab) {
  while tab.is_visible("Dismiss") { press(tab, "Dismiss") }
}

fn open_with_pets_unsaved() -> BrowserTab {
  tab = open_tab("/")
  tab.set_storage_full(true)
  write(tab, Typed { title: "Pets", seconds: 5 })
  expect is_warned(tab)
  dismiss_all(tab)
  tab
}

test "the warning stays while storage is full, and goes once everything is saved" {
  set_time_limit(120s)
  tab = open_with_pets_unsaved()
  write(tab, Typed { title: "Bikes", seconds: 5 })
  wait(1m)
  for width in [390, 1400] {
    tab.resize(width, 800)
    expect is_warned(tab)
    expect_in_sight(tab, role(:alert), width, 800)
  }

  tab.set_storage_full(false)
  press(tab, "Add Falls")
  expect not is_warned(tab)
  tab.reload()
  expect picks(tab) == ["Falls", "Pets", "Bikes"] and total(tab) == "0.61"
}

test "a tab that can't save over another's work goes on saying so" {
  set_time_limit(120s)
  first = open_with_pets_unsaved()
  first.set_storage_full(false)
  press(open_tab("/"), "Add Falls")
  write(first, Typed { title: "Bikes", seconds: 5 })
  expect is_warned(first) and titles(first) == ["Pets", "Bikes"]
  first.reload()
  expect not is_warned(first) and titles(first) == ["Age", "Falls"]
}

type Step = pick | mark | budget | written | refused | undo | redo | pause | full | free | rival

fn take_step(tab: BrowserTab, step: Step, number: Int) {
  match step {
    :pick => press(tab, if titles(tab).has("Falls") { "Remove Falls" } else { "Add Falls" })
    :mark => toggle_known(tab, "Age")
    :budget => tab.type("Budget", "{6 + number}")
    :written => write(tab, Typed { title: "Mine {number}" })
    :refused => {
      write(tab, Typed { title: "Age" })
      press(tab, "Cancel")
    }
    :undo | :redo => tab.press_in("Budget", if step == :undo { "ctrl+z" } else { "ctrl+shift+z" })
    :pause => wait(1m)
    :full | :free => tab.set_storage_full(step == :full)
    :rival => {
      var theirs = saved_draft(tab)
      theirs.pick(["RENT", "BORN", "SMOKES"][number % 3])
      save_draft(tab, theirs)
    }
  }

  dismiss_all(tab)
}

fn work_in(tab: BrowserTab) -> (List<Text>, Text) {
  (tab.texts(css(".lines li")), tab.value("Budget"))
}

test "whatever is done, the page warns if a reload would lose something" {
  set_time_limit(240s)
  var rng = random.new(each(0..8))
  tab = open_tab("/")
  press(tab, "Add Age")

  // Undo has to leave Age in the tray.
  tab.reload()
  tab.set_storage_full(true)

  // This tab has no changes of its own, so it shows what a reload would.
  (witness, steps) = (open_tab("/"), rng.sample(Step.all, Step.all.size))
  for number, step in steps {
    take_step(tab, step, number)
    witness.reload()
    if work_in(tab) != work_in(witness) { expect is_warned(tab) }
  }
}

test "any change that's saved takes the warning away, and saves the changes before it" {
  set_time_limit(120s)
  tab = open_tab("/")
  press(tab, "Add Age")
  tab.set_storage_full(true)
  for step in [Step.written, :pick] { take_step(tab, step, 0) }
  expect is_warned(tab)
  tab.set_storage_full(false)
  take_step(tab, each(Step.pick, :mark, :budget, :written, :undo), 1)
  expect not is_warned(tab) and work_in(tab) == work_in(open_tab("/"))
  expect titles(tab).has("Mine 0")
}

test "the tray, Undo and the download work while nothing can be saved" {
  set_time_limit(120s)
  tab = open_with_pets_unsaved()
  if each(true, false) { save_text(tab, `{"picks":["RENT"]}`) }
  for label in ["Add Falls", "Undo"] { press(tab, label) }
  expect titles(tab) == ["Pets"] and total(tab) == "0.20"
  for label in ["Redo", "Download the questionnaire"] { press(tab, label) }
  expect ["Falls", "Pets?"].all(it => tab.downloads()[0].text().contains(it))
  expect total(tab) == "0.41" and is_warned(tab)
}

test "while the browser can't save, the tray and Undo go on working, and the designer is told" {
  tab = open_tab("/")
  tab.set_storage_full(true)
  tab.click("Add Way of getting to work")
  tab.click("Add Weekly hours")
  expect total(tab) == "1.42" and tab.screen().contains("Your changes aren’t saved.")
  tab.click("Undo")
  expect total(tab) == "1.16"
  tab.set_storage_full(false)
  tab.click("Redo")
  tab.reload()
  expect total(tab) == "1.42"
}
