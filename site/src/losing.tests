// Two tabs take random steps, and no step may lose a figure of one's own unawares. Opening the tabs
// is slow, so each test takes a few long walks.
import random
import test_tabs { BrowserTab, css }
import ./driving { click_at, open_paused }

with test_tabs

type Step = choose | start_over | go_back | undo | plant | reload

// The page's clock stands still, so a figure that's playing doesn't grow.
fn take_step(tab: BrowserTab, step: Step) {
  match step {
    :choose => tab.click("Hook")
    :start_over => tab.click("Start over")
    :go_back => {
      tab.point_at(css(".bars"), 0.5, -4.0)
      tab.pointer_down()
      tab.pointer_up()
    }
    :undo => tab.press("ctrl+z")
    :plant => {
      // This changes the figure even if there's no room for the seed.
      click_at(tab, 30.0, 500.0)
      tab.click("Lay one generation")
    }
    :reload => tab.reload()
  }
}

// Each figure of one's own here has a rival.
fn has_own_figure(tab: BrowserTab) -> Bool { tab.count(css(".tag")) > 0 }

fn stored(tab: BrowserTab) -> Text? { tab.stored(:local, "table") }

test "a tab with a gallery figure leaves what's stored, unless it has just put that figure away" {
  set_time_limit(5m)
  tabs = [open_paused("Toothpick"), open_paused("Toothpick")]
  take_step(tabs[1], :plant)

  // What was stored when each tab last changed or brought back the figure that it now has.
  var own = [none, stored(tabs[1])]
  var rng = random.new(each(1, 2))
  for _ in 0..100 {
    (k, step) = (rng.below(2), Step.all[rng.below(Step.all.size)])
    (tab, before) = (tabs[k], stored(tabs[k]))
    if step == :undo and tab.is_disabled("Undo") { continue }
    take_step(tab, step)
    if has_own_figure(tab) {
      expect stored(tab) is not none
      own[k] = stored(tab)
    } else {
      expect stored(tab) == if own[k] == before { none } else { before }
      own[k] = none
    }
  }
}
