// Reads and writes the draft that the browser keeps. All the page tests share these.
import json
import test_tabs { BrowserTab, open_blank_tab }
import ../rules/draft { Draft }

// It's none until something has been saved.
pub fn saved_text(tab: BrowserTab) -> Text? { tab.stored(:local, "draft") }

pub fn saved_draft(tab: BrowserTab) -> Draft {
  json.decode<Draft>(saved_text(tab) else panic("something is saved"))
}

// Saves as another tab would. A tab that's frozen, or is in the back/forward cache, doesn't hear.
pub fn save_text(tab: BrowserTab, text: Str?, is_heard: Bool = true) {
  tab.store(:local, "draft", text, is_heard: is_heard)
}

pub fn save_draft(tab: BrowserTab, draft: Draft, is_heard: Bool = true) {
  save_text(tab, json.encode(draft), is_heard: is_heard)
}

// Opens the page in a browser that has this saved already.
pub fn open_saved(text: Str) -> BrowserTab {
  tab = open_blank_tab()
  save_text(tab, text)
  tab.visit("/")
  tab
}
