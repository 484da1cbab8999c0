// What becomes of the seeds, as the page shows and says it. Places are in sticks from the first
// seed, to the right and down.
import test_tabs { BrowserTab, css, wait }
import ./driving {
  click_bar, counts, figures, generation, grow_to, has_said, holds, open_race, open_toothpick,
  overlaps, plant, point_at, put_post, tags, use_tool,
}

with test_tabs

fn start_over(tab: BrowserTab) {
  for button in ["Start over", "Pause"] { tab.click(button) }
}

// ## Going back

test "going back leaves a rival in its own generation" {
  set_time_limit(4m)
  tab = open_race()
  click_bar(tab, 10)
  expect figures(tab) == ["10", "55", "99,945", "2-fold, 2 mirrors"]
  expect tags(tab) == ["Family 1", "Family 2 to come in gen. 21"] and counts(tab) == ["55", "0"]
  expect grow_to(tab, 20) == "207" and tags(tab) == ["Family 1", "Family 2"]
  expect grow_to(tab, 21) == "224" and grow_to(tab, 30) == "626"
}

test "starting over moves the rival to the start and says so, and Undo gives back its generation" {
  set_time_limit(4m)
  tab = open_race()
  start_over(tab)
  expect has_said(tab, "1 seed was moved to the start.") and grow_to(tab, 30) == "1,142"

  tab.click("Undo")
  click_bar(tab, 10)
  expect grow_to(tab, 30) == "626"
}

test "a change of piece moves a seed that's still to come to the start, and Undo moves it back" {
  set_time_limit(4m)
  tab = open_toothpick(4)
  plant(tab, 80)
  click_bar(tab, 2)
  tab.press_in("Stick from 0, 1 to 0, 2", "space")
  expect figures(tab)[..2] == ["1", "2"] and has_said(tab, "1 seed was moved to the start.")

  tab.click("Undo")
  expect tags(tab) == ["Family 1", "Family 2 to come in gen. 5"]
}

test "a rival keeps its generation while another is planted, and no click beside it is taken" {
  set_time_limit(4m)
  tab = open_race()
  click_bar(tab, 10)
  plant(tab, 82)
  expect has_said(tab, "There's no room for a seed there.")

  plant(tab, -80)
  expect grow_to(tab, 30) == "833"
  expect tab.texts(css(".families dd")) == ["Family 1 571", "Family 2 55", "Family 3 207"]
}

test "a rival whose point is touched when its time comes isn't laid, and the page says so" {
  set_time_limit(4m)
  words = "1 seed couldn't be laid, because the figure had grown over it."
  tab = open_race()
  click_bar(tab, 10)
  plant(tab, 84)
  grow_to(tab, 19)
  expect not has_said(tab, words)
  grow_to(tab, 20)
  expect has_said(tab, words) and grow_to(tab, 30) == "778"
  expect tags(tab) == ["Family 1", "Family 2 not laid", "Family 3"]
  expect counts(tab) == ["571", "0", "207"]

  // It's still in the plan, for a fair race.
  start_over(tab)
  expect figures(tab)[1] == "3" and has_said(tab, "2 seeds were moved to the start.")
  expect not has_said(tab, words)
}

test "a rival comes early when no end is free, and the page says so" {
  set_time_limit(4m)
  words = "No end was free, so 1 seed was brought forward."
  tab = open_race()
  click_bar(tab, 1)
  put_post(tab, -1)
  expect not has_said(tab, words)
  put_post(tab, 1)
  expect has_said(tab, words) and grow_to(tab, 2) == "2" and grow_to(tab, 11) == "56"
}

// ## Walls

test "a wall across the first seed takes it, and one Undo brings back the figure" {
  set_time_limit(4m)
  tab = open_toothpick(8)
  use_tool(tab, "Wall", [(0, -40), (0, 40)])
  expect figures(tab)[..3] == ["0", "0", "100,000"] and has_said(tab, "Your wall took 1 seed.")

  tab.click("Undo")
  expect figures(tab)[..2] == ["8", "43"] and grow_to(tab, 20) == "207"
}

test "a post on a rival takes it for good, and goes back to just before it was laid" {
  set_time_limit(4m)
  tab = open_race()
  put_post(tab, 80)
  expect figures(tab)[..2] == ["20", "207"] and has_said(tab, "Your wall took 1 seed.")
  expect grow_to(tab, 30) == "571"

  start_over(tab)
  expect grow_to(tab, 30) == "571"
}

test "a wall takes a seed that's still to come, and the figure stays where it is" {
  set_time_limit(4m)
  tab = open_toothpick(4)
  plant(tab, 80)
  click_bar(tab, 2)
  put_post(tab, 80)
  expect generation(tab) == 2 and has_said(tab, "Your wall took 1 seed.") and tags(tab).is_empty()
  expect grow_to(tab, 5) == "15"
}

test "a wall counts the seeds that it takes once it's finished, even if a key finishes it" {
  set_time_limit(4m)
  tab = open_toothpick(2)
  plant(tab, 30)
  grow_to(tab, 3)
  plant(tab, 60)
  tab.click("Wall")
  for right in [20, 40, 70] {
    point_at(tab, right, 0)
    if right == 20 { tab.pointer_down() }
  }

  expect not has_said(tab, "took")
  for key in ["r", "p"] { tab.press(key) }
  tab.pointer_up()
  expect has_said(tab, "Your wall took 2 seeds.") and grow_to(tab, 3) == "7"
}

test "another figure and Undo take seeds away unremarked, since they were asked to" {
  set_time_limit(4m)
  tab = open_toothpick(2)
  plant(tab, 30)
  tab.click(each("Undo", "Rivals", "Clear"))
  expect tab.count(css(".toast")) == 0
}

test "a wall that thickens over a seed keeps it off the table, says so, and gives it back" {
  set_time_limit(4m)
  words = "1 seed couldn't be laid, because this piece thickens a wall over it."
  tab = open_toothpick(2)
  put_post(tab, -1)
  tab.press_in("Stick from 0, 1 to 0, 2", "space")
  expect figures(tab)[..2] == ["0", "0"] and has_said(tab, words)

  // It's still said long afterward, and a wall that's drawn elsewhere doesn't take it.
  wait(10s)
  put_post(tab, 40)
  start_over(tab)
  expect has_said(tab, words) and not has_said(tab, "took")

  tab.press_in("Stick from 0, 1 to 0, 2", "space")
  expect figures(tab)[..2] == ["1", "1"] and not has_said(tab, "couldn't be laid")
}

// ## Families

test "six rivals and the first seed are seven families" {
  set_time_limit(4m)
  tab = open_toothpick(8)
  for right in 30..=180 by 30 { plant(tab, right) }
  expect grow_to(tab, 18) == "513" and counts(tab) == ["183", "55", "55", "55", "55", "55", "55"]
}

test "each seed's number stands over it, and stays its own when a wall takes another" {
  set_time_limit(4m)
  tab = open_toothpick(2)
  expect tags(tab).is_empty()
  for right in [64, -128, 192] { plant(tab, right) }
  put_post(tab, 64)
  plant(tab, -64)
  expect tags(tab) == ["Family 1", "Family 3", "Family 4", "Family 5"]

  canvas = tab.bounding_box(css("canvas"))
  boxes = tab.bounding_boxes(css(".tag"))
  expect boxes.map(box => (box.x + box.width / 2.0 - canvas.x).round())
    == [400.0, 260.0, 610.0, 330.0]
  expect boxes.all(box => (box.y + box.height + 19.0 - canvas.y).round() == 300.0)
}

test "twenty counts can all be reached at any size, and leave the figure and the controls clear" {
  set_time_limit(4m)
  tab = open_toothpick(1)
  for k in 1..20 { plant(tab, k * 10) }
  grow_to(tab, 7)
  expect counts(tab).join(" ") == "35" + " 23".repeat(19)

  for (width, height) in [(390, 800), (320, 568), (844, 390), (1000, 600)] {
    tab.resize(width, height)
    (list, stage) = (tab.bounding_box(css(".families")), tab.bounding_box(css(".stage")))
    expect holds(stage, list) and list.width * list.height < stage.width * stage.height / 6.0
    expect tab.bounding_boxes(css("button")).all(button => not overlaps(list, button))
    expect not tab.overflows_horizontally(css("html"))

    // The list scrolls across on a narrow screen, and down on a wide one.
    var seen = Set<Int>()
    for distance in [-2000.0] + List.filled(12, if width < 760 { 150.0 } else { 60.0 }) {
      (across, down) = if width < 760 { (distance, 0.0) } else { (0.0, distance) }
      tab.scroll_by(css(".families"), across, down)
      for k, row in tab.bounding_boxes(css(".families dd")) {
        if holds(list, row) { seen.add(k) }
      }
    }

    expect seen.size == 20
  }
}
