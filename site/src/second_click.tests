import test_tabs { BrowserTab, css, wait }
import ./driving { figures }
import ./keeping { keep }
import ./racing { counts, open_toothpick }

with test_tabs

test "a double click on Compare or Open plants no rival, and a click a second later does" {
  set_time_limit(4m)
  tab = open_toothpick(64)
  tab.resize(1280, 800)
  keep(tab, "a")
  tab.click("Notebook")
  tab.point_at("Compare a", 20.0, 10.0)
  tab.double_click("Compare a")
  expect figures(tab)[..2] == ["64", "2,731"] and counts(tab).is_empty()
  expect tab.texts(css(".verdict")) == ["They agree through generation 64."]

  wait(1s)
  tab.click("Notebook")
  tab.double_click("Open a")
  expect figures(tab)[..2] == ["64", "2,731"] and counts(tab).is_empty()

  wait(1s)
  tab.pointer_down()
  tab.pointer_up()
  expect counts(tab).size == 2
}
