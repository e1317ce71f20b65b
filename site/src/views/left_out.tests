// Opening a saved tray that's damaged, or that the bank has changed under, and the notice of what
// was left out.
import test_tabs { BrowserTab, css, open_tab, wait }
import ../testing/designer {
  Typed, apply_condition, inspect, only_if, picks, press, titles, total, write,
}
import ../testing/saves { open_saved, save_text, saved_text }

with test_tabs

// It's empty just when there's no notice.
fn notice(tab: BrowserTab) -> List<Text> { tab.texts(css(".left-out :is(p, li)")) }

const dismiss = ".left-out button"
const heading: Text = "These don’t fit the question bank, and were left out of your saved tray:"
const unreadable = "Your saved tray couldn’t be read."

test "a pick that the bank no longer has is named until that's dismissed, and the rest opens" {
  tab = open_saved(
    `{"picks":["HOURS","GONE"],"filters":[{"question":"HOURS","lead_in":"ACTIVITY","answers":[1]}],"budget_minutes":7}`
  )
  notices: List<List<Text>> = [[heading, "The pick GONE"], []]
  for expected in notices {
    expect tab.texts(css(".picked .title, .picked small, .picked .only-if"))
      == ["Weekly hours", "Asked of 25", "Only if Main activity: Self-employed"]
    expect total(tab) == "0.76" and tab.value("Budget") == "7"
    expect notice(tab) == expected
    if not expected.is_empty() { tab.click(css(dismiss)) }
    tab.reload()
  }
}

test "a tray that can't be read starts empty and says so, and its text is kept aside" {
  tab = open_saved("not a tray")
  expect tab.count(css(".picked")) == 0 and notice(tab) == [unreadable]
  tab.click(css(dismiss))
  expect tab.stored(:local, "draft.unread") == "not a tray"
}

// This tray and the next were saved when Main activity had other choices.
test "a condition on a choice that has gone is named, and its question stays picked" {
  tab = open_saved(
    `{"picks":["HOURS"],"filters":[{"question":"HOURS","lead_in":"ACTIVITY","answers":[1],"meaning":{"labels":["Freelance"]}}]}`
  )
  expect tab.texts(css(".picked small")) == ["Asked of 111"] and tab.count(css(".only-if")) == 0
  expect notice(tab) == [heading, "The condition “Main activity: Freelance” (on Weekly hours)"]
}

test "there's no notice on a first visit, or for a condition whose choice has only moved" {
  expect open_tab("/").count(css(".left-out")) == 0
  tab = open_saved(
    `{"picks":["HOURS"],"filters":[{"question":"HOURS","lead_in":"ACTIVITY","answers":[0],"meaning":{"labels":["Self-employed"]}}]}`
  )
  expect tab.texts(css(".only-if")) == ["Only if Main activity: Self-employed"]
  expect tab.count(css(".left-out")) == 0
}

// Each way for a saved thing not to fit, beside a pick and a condition that do.
const misfits = """
  \{"picks":["GONE","HOURS","GONE"],"known":["GONE","SMOKES"],"filters":[
  \{"question":"HOURS","lead_in":"BORN","answers":[0],"meaning":\{"labels":["Yes"]}},
  \{"question":"LOST","lead_in":"BORN","answers":[0],"meaning":\{"labels":["Yes"]}},
  \{"question":"HOURS","lead_in":"WAS","answers":[3,4,5],"meaning":"numbers"},
  \{"question":"HOURS","lead_in":"MODE","answers":[0],"meaning":\{"labels":["Car"]}},
  \{"question":"HOURS","lead_in":"ACTIVITY","answers":[0,1],"meaning":\{"labels":["Employee","Boss"]}},
  \{"question":"HOURS","lead_in":"AGE","answers":[100],"meaning":"numbers"},
  \{"question":"HOURS","lead_in":"PARTNER","answers":[2]}]}
  """

const named: List<Text> = [
  heading,
  "The pick GONE",
  "The condition “Born abroad: Yes” (on LOST)",
  "The condition “WAS: 3 to 5” (on Weekly hours)",
  "The condition “Way of getting to work: Car” (on Weekly hours)",
  "The condition “Main activity: Employee or Boss” (on Weekly hours)",
  "The condition “Age: 100” (on Weekly hours)",
  "The condition about Lives with a partner (on Weekly hours)",
  "The “Already known” mark on GONE",
]

type Act = nothing | add | narrow | start_over | budget | undo | other_tab

fn act(tab: BrowserTab, what: Act) {
  match what {
    :nothing => {}
    :add => tab.click("Add General health")
    :narrow => {
      tab.click("Add Wants more hours")
      tab.click("Weekly hours")
      apply_condition(tab, "Main activity", ["Employee"])
      tab.click("Close")
    }
    :start_over => {
      tab.click("Add Smoking")
      tab.click("Start over")
    }
    :budget => tab.type("Budget", "3")
    :undo => {
      tab.click("Add Falls")
      tab.click("Undo")
    }
    :other_tab => open_tab("/").click("Add Rent")
  }

  wait(1s)
}

test "all that's left out is named, whatever else is done, until it's dismissed for good" {
  set_time_limit(120s)
  (is_readable, what) = (each(true, false), each(Act.all))
  tab = open_saved(if is_readable { misfits } else { "not a tray" })
  expected: List<Text> = if is_readable { named } else { [unreadable] }
  act(tab, what)

  // A new tab stands in for a reload, which would empty this one's Undo.
  expect notice(tab) == expected and notice(open_tab("/")) == expected

  // Dismissing it isn't a change to the tray, and Undo doesn't bring it back.
  (tray, has_no_undo) = (tab.texts(css(".lines li")), tab.is_disabled("Undo"))
  tab.click(css(dismiss))
  expect notice(tab).is_empty()
  expect tab.texts(css(".lines li")) == tray and tab.is_disabled("Undo") == has_no_undo
  tab.focus("Budget")
  tab.press("ctrl+z")
  expect notice(tab).is_empty()
  tab.reload()
  expect notice(tab).is_empty()
}

test "dismissing in one tab does for all, but not for a loss that it hasn't shown" {
  first = open_saved(`{"picks":["GONE"]}`)
  second = open_tab("/")
  first.click(css(dismiss))
  expect notice(second).is_empty()

  save_text(first, `{"picks":["GONE"]}`)
  is_readable = each(true, false)
  unheard = if is_readable { `{"picks":["GONE","LOST"]}` } else { "not a tray" }
  save_text(first, unheard, is_heard: false)
  expect notice(first) == [heading, "The pick GONE"]
  wait(1s)
  first.click(css(dismiss))
  expected: List<Text> = if is_readable { [heading, "The pick LOST"] } else { [unreadable] }
  expect notice(first) == expected
}

test "while the browser can't save, a notice can still be dismissed" {
  tab = open_saved(each(`{"picks":["GONE"]}`, "not a tray"))
  tab.set_storage_full(true)
  tab.click("Add General health")
  expect not notice(tab).is_empty()
  tab.click(css(dismiss))
  tab.click("Add Rent")
  expect notice(tab).is_empty() and picks(tab) == ["General health", "Rent"]
}

test "a condition from the older page is saved again with its labels" {
  tab = open_saved(`{"filters":[{"question":"HOURS","lead_in":"ACTIVITY","answers":[1]}]}`)
  tab.click("Add Weekly hours")
  expect (saved_text(tab) else "").contains(`{"labels":["Self-employed"]}`)
}

test "the notice tells Tea or Coffee from the one choice that's called that" {
  tab = open_saved(
    `{"filters":[{"question":"HOURS","lead_in":"DRINK","answers":[0,1],"meaning":{"labels":["Tea","Coffee"]}},{"question":"BORN","lead_in":"DRINK","answers":[2],"meaning":{"labels":["Tea or Coffee"]}}]}`
  )
  expect notice(tab)[1..] == [
    "The condition “DRINK: ‘Tea’ or ‘Coffee’” (on Weekly hours)",
    "The condition “DRINK: ‘Tea or Coffee’” (on Born abroad)",
  ]
}

test "a saved tray that's damaged or out of date doesn't stop the page" {
  tab = open_tab("/")
  save_text(tab, `{"picks":["GONE","AGE","AGE"]}`)
  tab.reload()
  expect titles(tab) == ["Age"] and total(tab) == "0.16"
  save_text(tab, `{"budget_minutes":0`)
  tab.reload()
  expect total(tab) == "0.00"
}

test "a mark that the bank has lost is named, and a tray from before marks has none" {
  set_time_limit(120s)
  tab = open_tab("/")
  press(tab, "Were you born in another country?")
  press(tab, "Already known")

  // To the page, that's the same as a bank without Born abroad.
  save_text(tab, saved_text(tab)?.replace("BORN", "GONE"))
  tab.reload()
  expect tab.texts(css(".left-out li")) == ["The “Already known” mark on GONE"]
  save_text(
    tab,
    `{"picks":["FALLS"],"filters":[],"budget_minutes":5,"left_out":[],"questions":[],"last_id":0}`,
  )
  tab.reload()
  expect total(tab) == "0.21" and tab.count(css(".known, .left-out")) == 0
}

test "a question that came after one that the bank has lost goes last, and the notice names it" {
  set_time_limit(120s)
  tab = open_tab("/")
  write(tab, Typed { title: "Anything else" })
  write(tab, Typed { title: "Handrail", place: "After Falls", choices: [("Yes", 50), ("No", 50)] })
  only_if(tab, "Anything else", "Handrail", ["Yes"])

  // To the page, that's the same as a bank without Falls.
  save_text(tab, saved_text(tab)?.replace("FALLS", "GONE"))
  tab.reload()
  expect picks(tab) == ["Anything else", "Handrail"]
  expect tab.texts(css(".left-out :is(p, li)"))[1..] == [
    "The condition “Handrail: Yes” (on Anything else)",
    "These questions of yours came after one that the bank no longer has, and were put last:",
    "Handrail",
  ]

  inspect(tab, "Handrail")
  press(tab, "Delete")
  tab.reload()
  expect tab.texts(css(".left-out li"))[1] == "a deleted question of yours"
  press(tab, "Dismiss")
  expect tab.count(css(".left-out")) == 0
}

const two_questions = `{"picks":["own 1"],"questions":[{"id":1,"title":"Pet","topic":"Basics","wording":"Which?","seconds":5,"choices":[{"id":2,"label":"Cat","percent":60},{"id":3,"label":"Dog","percent":40}]},{"id":4,"title":"Why","topic":"Basics","wording":"Why?","seconds":5,"choices":[]}]}`

test "saved questions that have been damaged don't stop the page" {
  set_time_limit(120s)
  tab = open_tab("/")
  for (good, bad) in [("60", "61"), ("Dog", "Cat"), (`"id":3`, `"id":2`), (`"id":4`, `"id":1`)] {
    save_text(tab, two_questions)
    expect titles(tab) == ["Pet"]
    save_text(tab, two_questions.replace(good, bad))
    expect tab.is_visible("Your saved tray couldn’t be read.")
  }
}

test "a question stays if the bank takes its title or drops its topic, until it's next edited" {
  set_time_limit(120s)
  tab = open_tab("/")
  save_text(tab, two_questions.replace("Pet", "Falls").replace("Basics", "Animals"))
  inspect(tab, "Falls")
  press(tab, "Edit")
  press(tab, "Save")
  expect tab.count(css(".field-error")) == 2 and tab.value("Topic") != "Basics"
  tab.type("Title", "Pet")
  tab.type("Topic", "Basics")
  press(tab, "Save")
  expect titles(tab) == ["Pet"]
}
