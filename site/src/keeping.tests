// Steps on the notebook and on links, which the page's tests share.
import test_tabs { BrowserTab, css }

// The dialog stays open if the name is refused, or asks before replacing.
pub fn keep(tab: BrowserTab, name: Str) {
  tab.click("Keep")
  tab.type("Name", name)
  tab.press("enter")
}

pub fn answer(tab: BrowserTab, button: Str) {
  tab.click(css("dialog.confirm button", text: button))
}

// Each entry's name, generation and number of pieces.
pub fn listed(tab: BrowserTab) -> List<Text> {
  tab.click("Notebook")
  cells = tab.texts(css("tbody :is(.name, td:nth-child(3), td:nth-child(4))"))
  tab.click("Close")
  cells.chunks(3).list().map(row => row.join(" "))
}

pub fn open_entry(tab: BrowserTab, name: Str) {
  for button in ["Notebook", "Open {name}"] { tab.click(button) }
}

pub fn delete_entry(tab: BrowserTab, name: Str) {
  for button in ["Notebook", "Delete {name}"] { tab.click(button) }
  answer(tab, "Delete")
  tab.click("Close")
}

// The link's address on this site.
pub fn copied_link(tab: BrowserTab) -> Text {
  tab.click("Copy link")
  whole = tab.copied() else panic("it was copied")
  expect whole.starts_with("http")
  "/#{whole.cut_text("/#").1 else panic("it has a fragment")}"
}

pub fn warns_of_earlier_figure(tab: BrowserTab) -> Bool {
  tab.has_text(css(".stage"), "Your earlier figure isn't in the notebook. Undo brings it back.")
}

// Reloads, and returns whether the browser asked first.
pub fn reload_asks(tab: BrowserTab) -> Bool {
  before = tab.browser_messages().size
  tab.reload()
  tab.browser_messages()[before..] == ["Leave site?"]
}
