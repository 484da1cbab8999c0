// Two tabs take random steps, and no step may lose a figure of one's own unawares. Opening the tabs
// is slow, so each test takes a few long walks.
import random
import test_tabs { BrowserTab, css }
import ./driving {
  click_at, copied_link, keep, open_entry, open_paused, reload_asks, warns_of_earlier_figure,
}
import ./recipe { Recipe }
import ./snapshot

with test_tabs

type Step = choose | start_over | go_back | undo | plant | reload

// The page's clock stands still, so a figure that's playing doesn't grow.
fn take_step(tab: BrowserTab, step: Step) {
  match step {
    :choose => tab.click("Hook")
    :start_over => tab.click("Start over")
    :go_back => {
      tab.point_at(css(".bars"), 0.5, -4.0)
      tab.pointer_down()
      tab.pointer_up()
    }
    :undo => tab.press("ctrl+z")
    :plant => {
      // This changes the figure even if there's no room for the seed.
      click_at(tab, 30.0, 500.0)
      tab.click("Lay one generation")
    }
    :reload => tab.reload()
  }
}

// Each figure of one's own here has a rival.
fn has_own_figure(tab: BrowserTab) -> Bool { tab.count(css(".tag")) > 0 }

fn stored(tab: BrowserTab) -> Text? { tab.stored(:local, "table") }

fn stored_recipe(tab: BrowserTab) -> Recipe? { snapshot.read(try stored(tab))?.recipe }

test "a tab with a gallery figure leaves what's stored, unless it has just put that figure away" {
  set_time_limit(5m)
  tabs = [open_paused("Toothpick"), open_paused("Toothpick")]
  take_step(tabs[1], :plant)

  // What was stored when each tab last changed or brought back the figure that it now has.
  var own = [none, stored(tabs[1])]
  var rng = random.new(each(1, 2))
  for _ in 0..100 {
    (k, step) = (rng.below(2), Step.all[rng.below(Step.all.size)])
    (tab, before) = (tabs[k], stored(tabs[k]))
    if step == :undo and tab.is_disabled("Undo") { continue }
    take_step(tab, step)
    if has_own_figure(tab) {
      expect stored(tab) is not none
      own[k] = stored(tab)
    } else {
      expect stored(tab) == if own[k] == before { none } else { before }
      own[k] = none
    }
  }
}

// Each figure is stored as Undo brings it back.
fn expect_in_undo(tab: BrowserTab, figures: [Recipe]) {
  var missing = Set.of(figures)
  while not missing.is_empty() {
    expect warns_of_earlier_figure(tab) and tab.is_enabled("Undo")
    tab.click("Undo")
    if stored_recipe(tab) is some(recipe) { missing.swap_remove(recipe) }
  }
}

test "whatever a link or an entry takes off the table or out of storage is kept, or is told of" {
  set_time_limit(5m)
  tabs = [open_paused("Toothpick"), open_paused("Toothpick")]
  take_step(tabs[1], :plant)
  keep(tabs[1], "kept")
  open_entry(tabs[1], "kept")
  kept = stored_recipe(tabs[1])
  take_step(tabs[1], :plant)
  address = copied_link(tabs[1])

  var own = [none, stored_recipe(tabs[1])]
  var rng = random.new(each(1, 2))
  for _ in 0..20 {
    for _ in 0..rng.below(5) {
      (k, step) = (rng.below(2), Step.all[rng.below(Step.all.size)])
      if step == :undo and tabs[k].is_disabled("Undo") { continue }
      take_step(tabs[k], step)
      own[k] = if has_own_figure(tabs[k]) { stored_recipe(tabs[k]) } else { none }
    }

    k = rng.below(2)
    (tab, before) = (tabs[k], [own[k], stored_recipe(tabs[k])])
    if rng.below(2) == 0 { tab.visit(address) } else { open_entry(tab, "kept") }
    spared = [kept, stored_recipe(tab)]
    displaced = before.filter(one => not spared.has(one)).filter_map(one => one)
    if not displaced.is_empty() {
      expect warns_of_earlier_figure(tab)
      if rng.below(3) == 0 { expect reload_asks(tab) } else { expect_in_undo(tab, displaced) }
    }

    own[k] = stored_recipe(tab)
  }
}
