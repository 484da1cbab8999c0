// Steps on the notebook, which the page's tests share.
import test_tabs { BrowserTab, css }

// The dialog stays open if the name is refused, or asks before replacing.
pub fn keep(tab: BrowserTab, name: Str) {
  tab.click("Keep")
  tab.type("Name", name)
  tab.press("enter")
}

pub fn answer(tab: BrowserTab, button: Str) {
  tab.click(css("dialog.confirm button", text: button))
}

// Each entry's name, generation and number of pieces.
pub fn listed(tab: BrowserTab) -> List<Text> {
  tab.click("Notebook")
  cells = tab.texts(css("tbody :is(.name, td:nth-child(3), td:nth-child(4))"))
  tab.click("Close")
  cells.chunks(3).list().map(row => row.join(" "))
}

pub fn open_entry(tab: BrowserTab, name: Str) {
  for button in ["Notebook", "Open {name}"] { tab.click(button) }
}

pub fn delete_entry(tab: BrowserTab, name: Str) {
  for button in ["Notebook", "Delete {name}"] { tab.click(button) }
  answer(tab, "Delete")
  tab.click("Close")
}
