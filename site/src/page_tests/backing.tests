// Backing a mother, and the basket that comes with it.
import shading { vec2 }
import test_tabs { css }
import ../rules/calendar
import ./helpers/colors { is_plaster, shows_blossom, shows_lump, slate }
import ./helpers/framing { framing_of, hidden, messages }
import ./helpers/screens { expect_room_everywhere, resize, windows }
import ./helpers/visit { Visit, open_garden }

with test_tabs

const too_much = "You've put out too much to back anyone."
const too_late = "Too late to back anyone this summer."

// These are bare wall, and no wasp is there at the opening.
const spots = [vec2(72, 20), vec2(84, 20), vec2(148, 40), vec2(148, 64), vec2(8, 44)]

// What each mother's card shows about backing her.
fn offers(visit: Visit) -> List<Text> {
  visit.twin.mothers.map(mother => {
    tab = visit.tab
    tab.click("About {mother.name}")
    var parts = List<Text>()
    if tab.is_visible(css("aside .star")) { parts.push("star") }
    if tab.is_visible("Back her") {
      parts.push(if tab.is_enabled("Back her") { "on" } else { "off" })
    }

    parts.append(tab.texts(css("aside button ~ p")).filter(text => text.contains(" back anyone")))
    tab.click("Close")
    parts.join(" ")
  })
}

fn all_six(text: Str) -> List<Text> { List.filled(6, Text(text)) }

test "as in README.md's example, a viewer who backs Dot and hurries sees her win" {
  set_time_limit(20m)
  visit = open_garden()
  tab = visit.tab
  tab.click("Play")
  visit.back("Dot")
  expect visit.basket() == ["42", "32"]

  tab.click("Hurry")
  visit.skip(45s)
  tab.click("See who judged well")
  expect tab.texts(css(".verdict, .backing, .rosettes")) == [
    "Dot judged best, with 4 daughters.",
    "You backed Dot, and she judged best.",
    "Rosettes: 1 of 6",
  ]
}

test "one mother can be backed, and has a star and a basket until the new summer" {
  set_time_limit(20m)
  var visit = open_garden()
  tab = visit.tab
  expect tab.has_text(css(".hint"), "Tap a mother to back her.")
  expect offers(visit) == all_six("on") and visit.basket() == []

  visit.back("Dot")
  expect offers(visit) == ["", "", "", "star", "", ""]
    and not tab.has_text(css(".hint"), "back her")
  expect tab.count(css(".star")) == 1 and tab.is_visible(css("[aria-label='About Dot'] .star"))
  tab.click("Field guide")
  expect tab.has_text(css(".guide"), "Your share is then 42 pellets and 32 caterpillars")
  tab.click("Back to the wall")

  visit.play_until(colony => colony.date.tick == calendar.summer_ticks - 1)
  expect offers(visit) == ["", "", "", "star", "", ""] and visit.basket() == ["42", "32"]

  visit.play_until(colony => colony.date.summer == 2)
  expect offers(visit) == all_six("on") and visit.basket() == [] and tab.count(css(".star")) == 0
}

test "four sprigs empty the basket, and only sweeping one of those puts any back" {
  set_time_limit(20m)
  visit = open_garden()
  visit.back("Ada")
  for k, left in ["24", "16", "8", "0"] {
    visit.tap(spots[k])
    expect visit.basket() == ["42", left]
  }

  // The mouse shows no faint sprig either, as it does while a tap would put one out.
  bare = vec2(96, 19)
  visit.tap(bare)
  expect visit.tab.is_visible("Your basket has no more caterpillars.")
  visit.point_at(bare + vec2(0.2, 0))
  visit.look()
  expect is_plaster(visit.color_at(bare)) and is_plaster(visit.color_at(bare - vec2(0.3, 2.6)))

  visit.tab.click("Sweep away")
  sprig =
    visit.twin.wall.supplies.last_where(supply => not supply.cargo.is_mud()) else panic("none")
  expect shows_blossom(visit, sprig.at)
  visit.tap(sprig.at)
  visit.look()
  expect not shows_blossom(visit, sprig.at) and visit.basket() == ["42", "0"]

  visit.tap(spots[1])
  expect visit.basket() == ["42", "8"]
}

test "four lumps are too much to back anyone, until one is swept away" {
  set_time_limit(10m)
  visit = open_garden()
  visit.tab.click("Slate mud")
  for spot in spots[..4] { visit.tap(spot) }
  expect offers(visit) == all_six("off {too_much}")

  visit.tab.click("Sweep away")
  visit.tap(spots[0])
  visit.back("Cleo")
  expect visit.basket() == ["0", "32"]

  visit.tab.click("Plum mud")
  visit.tap(spots[4])
  expect visit.tab.is_visible("Your basket has no more mud.") and visit.basket() == ["0", "32"]
}

test "of two refusals in a row, it's the later that shows" {
  set_time_limit(10m)
  visit = open_garden()
  visit.back("Ada")
  for (tool, kind) in [
    ("Slate mud", "mud"), ("Caterpillars", "caterpillars"), ("Plum mud", "mud"),
  ] {
    visit.tab.click(tool)
    for spot in spots { visit.tap(spot) }
    expect visit.tab.texts(css(".toast")) == ["Your basket has no more {kind}. ×"]
  }
}

test "from the fourth dusk it's too late, however much is put out, and supplies stay unlimited" {
  set_time_limit(20m)
  var visit = open_garden()
  visit.play_until(colony => colony.date.tick == 255 * calendar.ticks_per_second)
  expect offers(visit) == all_six("on")
  visit.play_until(colony => colony.date.tick == 256 * calendar.ticks_per_second)
  expect offers(visit) == all_six(too_late)

  // Colors can't be told apart until the morning.
  visit.play_until(colony => colony.date.tick == 275 * calendar.ticks_per_second)
  visit.tab.click("Slate mud")
  for spot in spots { visit.tap(spot) }
  visit.look()
  expect spots.all(spot => shows_lump(visit, spot, slate))
  expect offers(visit) == all_six(too_late) and visit.basket() == []
}

test "on any phone, the basket's counts stay in view, and neither it nor the star hides anything" {
  set_time_limit(20m)
  var visit = open_garden(has_touch: true)
  tab = visit.tab
  visit.back("Cleo")
  expect_room_everywhere(visit, ".hint")

  // The toast is the basket's longest, and by then the date and Cleo's nameplate are too.
  visit.play_until(colony => colony.last_report is not none)
  tab.click("Dismiss")
  point = framing_of(tab).point_over(vec2(150, 50))
  for _ in 0..5 { visit.tap_pixel(point) }
  expect tab.has_text(css(".toasts"), "Your basket has no more caterpillars.")
  expect_room_everywhere(visit, ".toast")

  tab.click("About Cleo")
  for (width, height) in windows {
    resize(tab, width, height)
    expect visit.basket() == ["42", "0"] and not tab.overflows_horizontally(css(".masthead"))
    counts = tab.bounding_boxes(css(".basket b"))
    expect hidden(tab, counts, "{messages}, aside, .whole-wall, .date") == []
  }
}
