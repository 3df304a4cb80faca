// Whether every ledge and supply can be seen on a phone, or is one tap away.
import shading { direction }
import test_tabs { BrowserTab, css, wait }
import ./helpers/colors { looks_like, petals }
import ./helpers/framing { expect_whole_wall, framing_of }
import ./helpers/screens { phones, resize, zoom_out_button }
import ./helpers/visit { Visit, open_garden }

with test_tabs

// Returns the names of the garden's supplies that are in the picture.
fn supplies_drawn(visit: Visit) -> List<Text> {
  visit.look()
  framing = framing_of(visit.tab)
  visit.twin.wall.supplies.filter_map(supply => {
    (name, hex) = match supply.cargo {
      :pellet(clay) => (clay.name, clay.hex)
      :caterpillar => ("sprig", petals)
    }

    // A sprig's flower is only a few pixels across, so this looks all round the middle.
    ring = List.filled_by(6, k => framing.point_over(supply.at + direction(F32(k)) * 0.8))
    if ring.any(point => looks_like(visit.color_at_pixel(point), hex)) { Text(name) } else { none }
  })
}

test "held sideways, it opens on every ledge and supply, and the chalk can be swept" {
  set_time_limit(10m)
  visit = open_garden(width: 844, height: 390)
  expect visit.tab.is_visible(css(".hint"))
  expect_whole_wall(visit)
  expect supplies_drawn(visit) == ["slate", "chalk", "sprig", "sprig", "ochre", "plum", "sprig"]

  visit.tab.click("Sweep away")
  visit.tap_pixel(framing_of(visit.tab).point_over(visit.twin.wall.supplies[1].at))
  expect supplies_drawn(visit) == ["slate", "sprig", "sprig", "ochre", "plum", "sprig"]
}

test "no wide window hides a ledge, or any place where a supply can lie" {
  set_time_limit(10m)
  visit = open_garden(has_touch: each(false, true))
  for width in [640, 667, 740, 760, 761, 844, 932, 999, 1000, 1280] {
    for height in [320, 360, 390, 430, 500, 630] {
      resize(visit.tab, width, height)
      expect_whole_wall(visit)
    }
  }
}

fn ledges_in_view(tab: BrowserTab) -> Int {
  framing = framing_of(tab)
  framing.ledges().count(ledge => framing.shows(ledge))
}

test "held upright, one tap shows the whole wall, and another goes back to the close view" {
  set_time_limit(10m)
  visit = open_garden(width: 390, height: 800)
  close = framing_of(visit.tab)
  expect ledges_in_view(visit.tab) == 3

  visit.tab.click("Whole wall")
  expect_whole_wall(visit)

  // Putting anything out would have dismissed the hint.
  expect visit.tab.is_visible(css(".hint"))

  visit.tab.click("Close up")
  expect framing_of(visit.tab) == close
}

test "a phone that's turned and turned back has the close view that it opened with" {
  set_time_limit(10m)
  tab = open_garden(width: 390, height: 800, has_touch: true).tab
  close = framing_of(tab)
  tab.tap("Whole wall")
  expect ledges_in_view(tab) == 6

  resize(tab, 800, 390)
  resize(tab, 390, 800)
  expect framing_of(tab) == close and tab.is_visible("Whole wall")
}

test "an upright window that only shrinks keeps the whole wall in view" {
  set_time_limit(10m)
  visit = open_garden(width: 390, height: 800, has_touch: true)
  visit.tab.tap("Whole wall")
  resize(visit.tab, 390, 700)
  expect_whole_wall(visit)
  expect visit.tab.is_visible("Close up")
}

test "on any phone, a view that has lost a ledge is one tap from the whole wall" {
  set_time_limit(10m)
  visit = open_garden(has_touch: true)
  tab = visit.tab
  for (short, long) in phones {
    for (width, height) in [(short, long), (long, short)] {
      resize(tab, width, height)

      // Following a mother closes in without a pinch, and leaves her card over the wall.
      tab.click("About Cleo")
      tab.click("Follow her")
      wait(500ms)
      expect ledges_in_view(tab) < 6

      tab.tap(zoom_out_button(width))
      tab.click("Close")
      wait(50ms)
      expect_whole_wall(visit)
    }
  }
}
