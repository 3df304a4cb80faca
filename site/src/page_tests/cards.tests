// The cards of a pot, a cuckoo and a mother.
import shading { vec2 }
import test_tabs { BrowserTab, css }
import ../rules/layout
import ./helpers/framing { controls, framing_of, hidden }
import ./helpers/screens { resize, windows }
import ./helpers/visit { card_title, learned_cuckoo, open_garden }

with test_tabs

const card = css("aside p")

test "tapping a pot, a cuckoo or a nameplate brings up its card" {
  set_time_limit(10m)
  visit = open_garden()
  visit.tap(layout.place_of(12))
  expect card_title(visit.tab) == ["Cleo's jar"]
  expect visit.tab.texts(card)
    == ["Sealed.", "7 pellets of mud", "3 of 6 caterpillars", "No cuckoo has seen it left open."]
  visit.look()
  expect visit.color_at(layout.place_of(12) + vec2(0, -1.15)).b > 150
  expect visit.color_at(layout.place_of(12) + vec2(-5.1, 0)).b > 235

  visit.tap(visit.twin.cuckoos[0].body.at)
  expect visit.tab.texts(card) == [
    "Timing Ada's trips.",
    "Ada is away for about 3.9 s, which is long enough.",
    "Bea is away for about 3.7 s, which is long enough.",
  ]

  visit.tab.click("About Bea")
  expect visit.tab.texts(card) == [
    "She chases every cuckoo that she sees near home, and then stands guard.",
    "She noticed a cuckoo 29 s ago, and is still uneasy.",
  ]
  visit.tab.click("Close")
  expect visit.tab.count(card) == 0
}

test "a mother's card lights her cone in two parts, which the field guide explains" {
  set_time_limit(20m)
  var visit = open_garden()
  visit.play_until(
    colony => colony.mothers[0].activity is :fetching(_) and colony.mothers[0].timer > 0.3
  )
  expect visit.tab.texts(css(".doing"))[0] == "stocking"
  body = visit.twin.mothers[0].body
  places = [6.2, 12.0, 20.0].map(distance => body.at + body.facing * F32(distance))
  visit.look()
  unlit = places.map(place => visit.color_at(place).b)

  visit.tab.click("About Ada")
  visit.look()

  // How far each place has gone toward the cone's own color, in hundredths.
  [inner, outer, beyond] = List.filled_by(
    3,
    k => (visit.color_at(places[k]).b - unlit[k]) * 100 / (216 - unlit[k]),
  ) else panic("there are three")
  expect inner > 55 and 10 < outer < 40 and beyond == 0

  visit.tab.click("Field guide")
  expect visit.tab.has_text(css(".guide"), "still one in the bright part of her cone")
}

// ## On a phone

// A card may cover the wall, but not the controls, and each of its own buttons has to work.
fn expect_card_fits(tab: BrowserTab) {
  for (width, height) in windows {
    resize(tab, width, height)
    expect hidden(tab, [tab.bounding_box(css("aside"))], controls) == []
    if tab.is_visible("Follow her") {
      for is_following in ["true", "false"] {
        tab.click("Follow her")
        expect tab.attribute("Follow her", "aria-pressed") == is_following
      }
    }
  }

  tab.click("Close")
}

test "on any phone, every kind of card is whole and clear of the controls, however long it is" {
  set_time_limit(20m)
  var visit = open_garden(has_touch: true)
  tab = visit.tab
  visit.play_until(colony => learned_cuckoo(colony) is not none)
  pot = visit.twin.wall.pots.find_where(jar => jar.is_sealed()) else panic("none is sealed")
  for (place, title) in [
    (learned_cuckoo(visit.twin) else panic("she's gone"), "A cuckoo wasp"),
    (layout.place_of(pot), "'s jar"),
    (visit.twin.mothers[2].body.at, visit.twin.mothers[2].name[..]),
  ] {
    resize(tab, 960, 600)
    if tab.is_enabled("Show all") { tab.click("Show all") }
    visit.tap_pixel(framing_of(tab).point_over(place))
    expect tab.has_text(css("aside h2"), title)
    expect_card_fits(tab)
  }
}

// Its left, right and bottom edges.
fn edges_of_card(tab: BrowserTab) -> (F64, F64, F64) {
  box = tab.bounding_box(css("aside"))
  (box.x, box.x + box.width, box.y + box.height)
}

test "on a small phone held sideways, a card gets narrower for following, and keeps its foot" {
  set_time_limit(10m)
  tab = open_garden(width: 667, height: 375, has_touch: true).tab
  tab.tap("About Cleo")
  expect edges_of_card(tab) == (10.0, 525.0, 307.0)
  tab.tap("Follow her")
  expect edges_of_card(tab) == (10.0, 350.0, 307.0)
}

test "on the narrowest phone, a card spans the window, just above the toolbar" {
  set_time_limit(10m)
  tab = open_garden(width: 320, height: 640, has_touch: true).tab
  tab.tap("About Edie")
  expect edges_of_card(tab) == (10.0, 310.0, 532.0)
  expect tab.bounding_box(css(".toolbar")).y == 536.0
}
