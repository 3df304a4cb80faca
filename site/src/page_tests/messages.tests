// Where the hint, the headline and the toasts go, and what they keep clear of.
import shading { vec2 }
import test_tabs { css }
import ../rules/supply { most_supplies }
import ./helpers/framing { controls, expect_whole_wall, framing_of, hidden, messages }
import ./helpers/screens {
  expect_room_everywhere, phones, phones_both_ways, resize, resize_to_whole_wall,
}
import ./helpers/visit { card_title, learned_cuckoo, open_garden }

with test_tabs

test "on hatching day, neither the offer of the results nor the verdict hides any of the wall" {
  set_time_limit(20m)
  var visit = open_garden(width: 844, height: 390, has_touch: true)
  visit.play_until(colony => colony.last_report is not none)
  expect visit.tab.is_visible("All of the pots have hatched.")
  expect_room_everywhere(visit, ".toast")

  visit.tab.resize(844, 390)
  visit.tab.tap("See who judged well")
  visit.tab.click("Back to the wall")
  expect visit.tab.texts(css(".headline")) == ["Dot judged best, with 4 daughters."]
  expect_room_everywhere(visit, ".headline")
}

test "neither a long headline nor the warnings of a crowded wall hide any of it" {
  set_time_limit(20m)
  var visit = open_garden(has_touch: true)
  jar = visit.twin.mothers[4].pot
  visit.play_until(colony => colony.wall.pots[jar].is_sealed())
  expect visit.tab.has_text(css(".headline"), "Edie takes fright, and seals a jar with")
  expect_room_everywhere(visit, ".hint")

  spot = vec2(150, 50)
  visit.tap_pixel(framing_of(visit.tab).point_over(spot))
  expect_room_everywhere(visit, ".headline")

  point = framing_of(visit.tab).point_over(spot)
  for _ in 0..most_supplies { visit.tap_pixel(point) }
  expect visit.tab.has_text(css(".toasts"), "The wall is crowded.")
  expect_room_everywhere(visit, ".toast")
}

// ## With a card open

test "on an upright phone, the hint waits while a card is open" {
  set_time_limit(10m)
  tab = open_garden(width: 320, height: 640, has_touch: true).tab
  for (width, height) in phones {
    resize(tab, width, height)
    expect tab.is_visible(css(".hint"))
    tab.click("About Edie")
    expect card_title(tab) == ["Wary Edie"] and not tab.is_visible(css(".hint"))
    tab.click("Close")
  }
}

test "on any phone, a toast keeps clear of an open card's buttons, and both can be tapped" {
  set_time_limit(20m)
  var visit = open_garden(width: 390, height: 800, has_touch: true)
  tab = visit.tab
  tab.click("Whole wall")
  tab.click("About Dot")
  visit.play_until(colony => colony.last_report is not none)
  expect tab.is_visible("All of the pots have hatched.")
  for (width, height) in phones_both_ways {
    resize_to_whole_wall(tab, width, height)
    expect_whole_wall(visit)
    card = if width < height { "aside" } else { "aside button" }
    expect hidden(tab, [tab.bounding_box(css(".toast"))], "{controls}, .headline, {card}") == []
  }

  resize(tab, 390, 800)
  tab.tap("Follow her")
  expect tab.attribute("Follow her", "aria-pressed") == "true"
  tab.tap("See who judged well")
  expect tab.is_visible(css(".results"))
}

test "on an upright phone, even a cuckoo's long card leaves room for a toast" {
  set_time_limit(20m)
  var visit = open_garden(has_touch: true)
  tab = visit.tab
  visit.play_until(colony => learned_cuckoo(colony) is not none)
  for _ in 0..most_supplies { visit.tap(vec2(150, 50)) }
  visit.tap(learned_cuckoo(visit.twin) else panic("she's gone"))
  expect card_title(tab) == ["A cuckoo wasp"] and tab.has_text(css(".toasts"), "is crowded.")
  for (width, height) in phones {
    resize(tab, width, height)
    expect hidden(tab, [tab.bounding_box(css(".toast"))], "{controls}, aside") == []
    expect hidden(tab, tab.bounding_boxes(css("aside button")), "{controls}, {messages}") == []
  }
}
