import shading { vec2 }
import test_tabs { css }
import ../rules/layout
import ./helpers/colors { looks_like }
import ./helpers/visit { card_title, open_garden }

with test_tabs

const card = css("aside p")

test "nameplates and the headline say what the mothers are doing" {
  set_time_limit(10m)
  var visit = open_garden()
  expect visit.tab.texts(css(".nameplate b"))
    == ["Bold Ada", "Watchful Bea", "Wary Cleo", "Watchful Dot", "Wary Edie", "Bold Fern"]
  plate = visit.tab.bounding_box("About Cleo")
  expect (plate.x + plate.width / 2.0 - 240.0).abs() < 1.0 and 290.0 < plate.y < 310.0

  visit.play_until(colony => colony.mothers[4].sealing == :afraid)
  expect visit.tab.texts(css(".doing"))[4] == "sealing early"
  jar = visit.twin.mothers[4].pot
  visit.play_until(colony => colony.wall.pots[jar].is_sealed())
  expect visit.tab.texts(css(".headline"))
    == ["Edie takes fright, and seals a jar with {visit.twin.wall.pots[jar].food} caterpillars."]
}

test "tapping a pot, a cuckoo or a nameplate brings up its card" {
  set_time_limit(10m)
  visit = open_garden()
  visit.tap(layout.place_of(12))
  expect card_title(visit.tab) == ["Cleo's jar"]
  expect visit.tab.texts(card)
    == ["Sealed.", "7 pellets of mud", "3 of 6 caterpillars", "No cuckoo has seen it left open."]
  visit.look()
  expect visit.color_at(layout.place_of(12) + vec2(0, -1.15)).b > 150
  expect visit.color_at(layout.place_of(12) + vec2(-5.1, 0)).b > 235

  visit.tap(visit.twin.cuckoos[0].body.at)
  expect visit.tab.texts(card) == [
    "Timing Ada's trips.",
    "Ada is away for about 3.9 s, which is long enough.",
    "Bea is away for about 3.7 s, which is long enough.",
  ]

  visit.tab.click("About Bea")
  expect visit.tab.texts(card) == [
    "She chases every cuckoo that she sees near home, and then stands guard.",
    "She noticed a cuckoo 29 s ago, and is still uneasy.",
  ]
  visit.tab.click("Close")
  expect visit.tab.count(card) == 0
}

test "following a mother brings her to the middle, where she's drawn larger" {
  set_time_limit(10m)
  var visit = open_garden()
  visit.play_until(colony => layout.are_within(colony.mothers[3].body.at, vec2(90, 50), 20))
  visit.tab.click("About Dot")
  visit.tab.click("Follow her")
  visit.look(after: 4s)

  // At the first zoom, her mark would be too small to reach this far from her middle.
  expect looks_like(visit.tab.color_at(css("canvas"), 484.0, 300.0), 0x3d9bff)
}

test "a mother's card lights her cone in two parts, which the field guide explains" {
  set_time_limit(20m)
  var visit = open_garden()
  visit.play_until(
    colony => colony.mothers[0].activity is :fetching(_) and colony.mothers[0].timer > 0.3
  )
  expect visit.tab.texts(css(".doing"))[0] == "stocking"
  body = visit.twin.mothers[0].body
  places = [6.2, 12.0, 20.0].map(distance => body.at + body.facing * F32(distance))
  visit.look()
  unlit = places.map(place => visit.color_at(place).b)

  visit.tab.click("About Ada")
  visit.look()

  // How far each place has gone toward the cone's own color, in hundredths.
  [inner, outer, beyond] = List.filled_by(
    3,
    k => (visit.color_at(places[k]).b - unlit[k]) * 100 / (216 - unlit[k]),
  ) else panic("there are three")
  expect inner > 55 and 10 < outer < 40 and beyond == 0

  visit.tab.click("Field guide")
  expect visit.tab.has_text(css(".guide"), "still one in the bright part of her cone")
}
