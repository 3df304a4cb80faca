// Following a wasp: where the view goes, whether she can be seen, and what ends it.
import shading { vec2 }
import test_tabs { BrowserTab, css, wait }
import ../life/subject { Subject }
import ../rules/layout
import ./helpers/colors { looks_like }
import ./helpers/framing { controls, framing_of, hidden, messages }
import ./helpers/pointers { Pointer, touch }
import ./helpers/screens { resize, windows, zoom_out_button }
import ./helpers/visit { Visit, card_title, learned_cuckoo, open_garden }

with test_tabs

test "following a mother brings her to the middle, where she's drawn larger" {
  set_time_limit(10m)
  var visit = open_garden()
  visit.play_until(colony => layout.are_within(colony.mothers[3].body.at, vec2(90, 50), 20))
  visit.tab.click("About Dot")
  visit.tab.click("Follow her")
  visit.look(after: 4s)

  // At the first zoom, her mark would be too small to reach this far from her middle.
  expect looks_like(visit.tab.color_at(css("canvas"), 484.0, 300.0), 0x3d9bff)
}

// She has to be clear from her head to her tail, and each of her card's buttons has to show.
fn expect_in_view(visit: Visit, wasp: Subject) {
  (tab, place) = (visit.tab, wasp.place(visit.twin))
  if 0 <= place.x <= layout.width and 0 <= place.y <= layout.height {
    body = framing_of(tab).box_round(place, vec2(5, 5))
    expect hidden(tab, [body], "aside, {controls}, {messages}") == []
  }

  card = tab.bounding_box(css("aside"))
  for button in tab.bounding_boxes(css("aside button")) {
    expect card.y <= button.y and button.y + button.height <= card.y + card.height
  }
}

// Plays from a pause to a pause, and looks for her in each frame.
fn watch(edit visit: Visit, wasp: Subject, frames: Int, per_second: Int = 4) {
  visit.tab.set_frame_rate(per_second)
  visit.tab.press("p")
  for _ in 0..frames {
    wait(1s / per_second)
    visit.catch_up()
    expect_in_view(visit, wasp)
  }

  visit.tab.press("p")
  visit.tab.set_frame_rate(60)
}

test "on a small phone, she's in view 3 seconds after Follow her, and for 30 seconds of play" {
  set_time_limit(40m)
  (cleo, edie, cuckoo) = (Subject.mother(2), Subject.mother(4), Subject.cuckoo(0))
  (width, height, wasp) = each(
    (667, 375, cleo),
    (640, 320, edie),
    (640, 320, cuckoo),
    (740, 360, edie),
    (740, 360, cuckoo),
    (320, 640, edie),
    (320, 640, cuckoo),
  )
  var visit = open_garden(width: width, height: height, has_touch: true)
  tab = visit.tab
  if wasp is :mother(id) {
    tab.tap("About {visit.twin.mothers[id].name}")
  } else {
    touch(tab, framing_of(tab).point_over(wasp.place(visit.twin)))
    expect tab.is_visible("Timing Ada's trips.")
  }

  tab.tap("Follow her")
  visit.skip(3s)
  expect_in_view(visit, wasp)
  watch(edit visit, wasp, 120)
}

// ## In any window

// Follows the wasp whose card is open, close up and then with the whole wall in view.
fn follow_in_window(edit visit: Visit, wasp: Subject, width: Int, height: Int) {
  tab = visit.tab
  resize(tab, width, height)
  tab.click("Follow her")
  visit.skip(3s)
  expect_in_view(visit, wasp)
  watch(edit visit, wasp, 8, per_second: 20)

  tab.click(zoom_out_button(width))
  watch(edit visit, wasp, 6)
  tab.click("Follow her")
  expect tab.attribute("Follow her", "aria-pressed") == "false"
}

test "in any window, a mother who's followed is in view, even at the edge of the garden" {
  set_time_limit(30m)
  var visit = open_garden(has_touch: true)
  edge = each(vec2(-1, 0.5), vec2(1, 0.5))
  for (width, height) in windows {
    farthest =
      visit.twin.mothers.max_by(mother => mother.body.at.dot(edge)) else panic("there are six")
    visit.tab.press_in("About {farthest.name}", "enter")
    follow_in_window(edit visit, :mother(farthest.id), width, height)
  }
}

test "in any window, a cuckoo who's followed is in view, however long her card is" {
  set_time_limit(30m)
  var visit = open_garden(has_touch: true)
  visit.play_until(colony => learned_cuckoo(colony) is not none)
  place = learned_cuckoo(visit.twin) else panic("she's gone")
  wasp = subject.at(visit.twin, place) else panic("she can't be picked")
  touch(visit.tab, framing_of(visit.tab).point_over(place))
  for (width, height) in windows { follow_in_window(edit visit, wasp, width, height) }
}

// ## What ends it

fn follow_dot() -> Visit {
  visit = open_garden()
  visit.tab.click("About Dot")
  visit.tab.click("Follow her")
  visit.skip(3s)
  expect is_following(visit.tab)
  visit
}

fn is_following(tab: BrowserTab) -> Bool { tab.attribute("Follow her", "aria-pressed") == "true" }

test "a drag slides the wall and ends the following, and her card stays open" {
  set_time_limit(10m)
  tab = follow_dot().tab
  before = framing_of(tab)
  Pointer.mouse.drag(tab, vec2(200, 150), vec2(260, 150))
  expect (framing_of(tab).origin - before.origin - vec2(60, 0)).length() < 1
  expect not is_following(tab) and card_title(tab) == ["Watchful Dot"] and tab.is_disabled("Undo")
}

test "an arrow key ends the following, and her card stays open" {
  set_time_limit(10m)
  tab = follow_dot().tab
  tab.press("left")
  expect not is_following(tab) and card_title(tab) == ["Watchful Dot"]
}

test "the wheel zooms in, and the following goes on" {
  set_time_limit(10m)
  tab = follow_dot().tab
  before = framing_of(tab)
  tab.scroll_by(css("canvas"), 0.0, -100.0)
  wait(50ms)
  expect framing_of(tab).scale > before.scale * 1.1 and is_following(tab)
}

test "Escape closes her card and ends the following, and the view stays where it is" {
  set_time_limit(10m)
  var visit = follow_dot()
  before = framing_of(visit.tab)
  visit.tab.press("escape")
  expect card_title(visit.tab) == [] and framing_of(visit.tab) == before

  // She flies on, and the view doesn't go with her.
  visit.play_for(2s)
  expect framing_of(visit.tab) == before
}

test "once the following ends, by a new summer or her card's button, the view is the garden's" {
  set_time_limit(20m)
  var visit = open_garden()
  tab = visit.tab
  before = framing_of(tab)
  tab.click("About Fern")
  tab.click("Follow her")
  tab.click("Show all")

  // She has flown off over the wall, and the view has slid to where she went.
  visit.play_for(49s, key: "h")
  expect framing_of(tab).origin.y > before.origin.y + 30

  if each(true, false) { visit.play_for(2s, key: "h") } else { tab.click("Follow her") }
  expect (framing_of(tab).origin - before.origin).length() < 1
}
