import test_tabs { BrowserTab, css, open_tab }

with test_tabs

fn open_saved(text: Str) -> BrowserTab {
  tab = open_tab("/")
  tab.store(:local, "draft", text, is_heard: false)
  tab.reload()
  tab
}

// It's empty just when there's no notice.
fn notice(tab: BrowserTab) -> List<Text> { tab.texts(css(".left-out :is(p, li)")) }

const heading: Text = "These don’t fit the question bank, and were left out of your saved tray:"
const unreadable = "Your saved tray couldn’t be read."

test "a pick that the bank no longer has is named until that's dismissed, and the rest opens" {
  tab = open_saved(
    `{"picks":["HOURS","GONE"],"filters":[{"question":"HOURS","lead_in":"ACTIVITY","answers":[1]}],"budget_minutes":7}`
  )
  notices: List<List<Text>> = [[heading, "The pick GONE"], []]
  for expected in notices {
    expect tab.texts(css(".picked .title, .picked small, .picked .only-if"))
      == ["Weekly hours", "Asked of 25", "Only if Main activity: Self-employed"]
    expect tab.texts(css(".headline b")) == ["0.76"] and tab.value("Budget") == "7"
    expect notice(tab) == expected
    if not expected.is_empty() { tab.click("Dismiss") }
    tab.reload()
  }
}

test "a tray that can't be read starts empty, and says so" {
  tab = open_saved("not a tray")
  expect tab.count(css(".picked")) == 0 and notice(tab) == [unreadable]
}

// This tray and the next were saved when Main activity had other choices.
test "a condition on a choice that has gone is named, and its question stays picked" {
  tab = open_saved(
    `{"picks":["HOURS"],"filters":[{"question":"HOURS","lead_in":"ACTIVITY","answers":[1],"meaning":{"labels":["Freelance"]}}]}`
  )
  expect tab.texts(css(".picked small")) == ["Asked of 111"] and tab.count(css(".only-if")) == 0
  expect notice(tab) == [heading, "The condition “Main activity: Freelance” (on Weekly hours)"]
}

test "there's no notice on a first visit, or for a condition whose choice has only moved" {
  expect open_tab("/").count(css(".left-out")) == 0
  tab = open_saved(
    `{"picks":["HOURS"],"filters":[{"question":"HOURS","lead_in":"ACTIVITY","answers":[0],"meaning":{"labels":["Self-employed"]}}]}`
  )
  expect tab.texts(css(".only-if")) == ["Only if Main activity: Self-employed"]
  expect tab.count(css(".left-out")) == 0
}
