// The toolbar's buttons, and how they fit on a phone.
import shading { vec2 }
import test_tabs { css, wait }
import ./helpers/framing { expect_whole_wall, framing_of, hidden, messages }
import ./helpers/pointers { Pointer, touch }
import ./helpers/screens { resize, resize_to_whole_wall, windows }
import ./helpers/visit { open_garden }

with test_tabs

test "time stands still, passes or hurries, and the date follows it" {
  set_time_limit(40m)
  var visit = open_garden()
  tick = visit.twin.date.tick
  for (button, ticks) in [("Pause", 0), ("Play", 60), ("Hurry", 360)] {
    visit.tab.click(button)
    wait(1s)
    expect visit.tab.value(css("progress")) == "{tick + ticks}"
  }

  visit.play_until(colony => colony.date.time_of_day() > 0.93)
  expect visit.tab.texts(css(".date")) == ["Summer 1, night 3 of 5"]
  visit.look()
  expect visit.color_at(vec2(60, 19)).r < 130 and visit.color_at(vec2(146, 50)).g > 240
}

// ## On a phone

test "on a phone the controls fit, and a drag moves the wall without putting anything out" {
  set_time_limit(40m)
  tab = open_garden().tab
  resize(tab, 390, 800)
  for part in [".toolbar", ".masthead", ".hint"] {
    box = tab.bounding_box(css(part))
    expect box.x >= 0.0 and box.x + box.width <= 390.0 and box.y + box.height <= 800.0
  }

  before = tab.bounding_box("About Dot").x
  Pointer.mouse.drag(tab, vec2(350, 180), vec2(150, 180))
  expect (before - tab.bounding_box("About Dot").x - 200.0).abs() < 1.0
  expect tab.count(css(".hint")) == 1
}

test "on any phone, each of the toolbar's buttons is whole, and clear of the zoom buttons" {
  set_time_limit(10m)
  tab = open_garden(has_touch: true).tab
  for (width, height) in windows {
    resize(tab, width, height)
    expect hidden(tab, tab.bounding_boxes(css(".toolbar button")), ".masthead, .zoom button") == []
  }
}

test "from the smallest phone to the largest, all 14 buttons are in view, and Undo can be tapped" {
  set_time_limit(20m)
  visit = open_garden(has_touch: true)
  tab = visit.tab

  // These are on either side of each width at which the toolbar changes.
  upright = [320, 359, 360, 390, 430].map(width => (width, width * 2))
  sideways = [640, 669, 670, 760, 761, 819, 820, 930, 931, 932].map(width => (width, 320))
  for (width, height) in upright + sideways {
    resize_to_whole_wall(tab, width, height)
    expect_whole_wall(visit)
    buttons = tab.bounding_boxes(css(".toolbar button"))
    expect buttons.size == 14 and buttons.all(box => box.width >= 44.0 and box.height >= 44.0)
    expect hidden(tab, buttons, ".masthead, .zoom button, .whole-wall, {messages}") == []
    for k, button in buttons { expect not buttons[..k].any(other => other.overlaps(button)) }

    touch(tab, framing_of(tab).point_over(vec2(148, 40)))
    expect tab.is_enabled("Undo")
    tab.tap("Undo")
    expect tab.is_disabled("Undo")
  }
}
