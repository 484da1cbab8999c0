// Each way to change what's on the table is tried against each way that it could be lost.
import test_tabs { BrowserTab, css, open_tab, wait }
import ./driving { chosen_scene, click_at, figures, open_hurried, reload_asks, sticks_on_pad }

with test_tabs

type Change =
  | scene
  | start_over
  | go_back
  | refill
  | stick
  | end
  | lattice
  | surprise
  | clear
  | seed
  | wall

fn make(tab: BrowserTab, change: Change) {
  match change {
    :scene => tab.click("Star")
    :start_over => tab.click("Start over")
    :go_back => for key in ["left", "enter"] { tab.press_in(css(".bars"), key) }
    :refill => tab.click("Add 50,000")
    :stick => tab.press_in("Stick from -1, 0 to 0, 0", "space")
    :end => tab.press_in("Sprout at 1, 0", "space")
    :lattice => tab.click("Squares")
    :surprise => tab.click("Surprise me")
    :clear => tab.click("Clear")
    :seed | :wall => {
      tab.click(if change == :seed { "Seed" } else { "Wall" })
      click_at(tab, 450.0, 400.0)
    }
  }
}

// It's paused, with its box run short and the tour switched on.
fn open_finished_snowflake() -> BrowserTab {
  tab = open_hurried()
  tab.click("Snowflake")
  wait(7s)
  for target in ["Pause", "Tour them all"] { tab.click(target) }
  expect tab.is_checked("Tour them all")
  tab
}

test "each change is one step of Undo, and both it and Undo end the tour" {
  set_time_limit(5m)
  tab = open_finished_snowflake()
  before = figures(tab)
  make(tab, each(Change.all))
  expect not tab.is_checked("Tour them all")

  for target in ["Tour them all", "Undo"] { tab.click(target) }
  expect figures(tab) == before and not tab.is_checked("Tour them all")
}

// Returns false if Undo runs out first.
fn undo_to_own_figure(tab: BrowserTab) -> Bool {
  while not tab.is_visible("A figure of your own.") {
    if tab.is_disabled("Undo") { return false }
    tab.click("Undo")
  }

  true
}

test "holding R for four seconds doesn't push a drawn piece out of Undo" {
  tab = open_tab("/")
  make(tab, :stick)
  make(tab, :scene)
  tab.key_down("r")
  for _ in 0..120 { tab.key_repeat("r") }
  tab.key_up("r")
  expect undo_to_own_figure(tab)
}

// A key repeats about 30 times a second. The tour takes a day or so to make as many steps.
test "Undo still reaches a drawn piece after a key has been held for a minute" {
  set_time_limit(5m)
  (target, key) = each(("Start over", "r"), ("Start over", "enter"), ("Hook", "enter"))
  tab = open_tab("/")
  make(tab, :stick)
  make(tab, :scene)
  tab.focus(target)
  tab.key_down(key)
  for _ in 0..1800 { tab.key_repeat(key) }
  tab.key_up(key)
  expect undo_to_own_figure(tab) and sticks_on_pad(tab) == 3
}

test "a reload brings back just what someone has made, and so has no need to ask" {
  set_time_limit(5m)
  (tab, change) = (open_finished_snowflake(), each(Change.all))
  make(tab, change)
  before = shown(tab)
  expect not reload_asks(tab)
  if change is :scene | :start_over | :go_back {
    expect chosen_scene(tab) == "Toothpick"
    expect tab.is_checked("Tour them all") and tab.is_visible("Pause")
  } else {
    expect shown(tab) == before and not tab.is_checked("Tour them all") and tab.is_visible("Play")
  }
}

fn shown(tab: BrowserTab) -> List<Text> {
  figures(tab) + tab.texts(css(".repeats, .caption, .tag, .families dd"))
}

test "leaving is questioned just when someone has made something, even if only Undo has it" {
  set_time_limit(5m)
  (tab, change) = (open_finished_snowflake(), each(Change.all))
  make(tab, change)
  tab.click("Hook")
  expect reload_asks(tab) == (change is not :scene | :start_over | :go_back)
}
