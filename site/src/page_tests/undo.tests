// The Undo button and the Z key, as the viewer meets them.
import shading { Vec2, direction, vec2 }
import test_tabs { BrowserTab, TestColor, css }
import ../life/colony { Colony }
import ../life/subject
import ../rules/supply { Supply }
import ./helpers/colors {
  flag_red, is_plaster, looks_like, plum, shows_blossom, shows_lump, shows_lump_at_pixel, slate,
  terracotta,
}
import ./helpers/visit { Visit, open_garden, usual_scale }

with test_tabs

// These are bare wall, and no wasp is there at the opening.
const here = vec2(72, 20)
const there = vec2(148, 40)

// The colors where a sprig has its flag and each of its caterpillars.
fn picture_of_sprig(visit: Visit, place: Vec2) -> List<TestColor> {
  visit.look()
  leaves = List.filled_by(8, k => direction(F32(k) * 0.71 - 4.05) * 3.6)
  (leaves + [vec2(-0.3, -2.6)]).map(offset => visit.color_at(place + offset))
}

// The garden's sprigs, from left to right.
fn sprigs(colony: Colony) -> List<Supply> {
  colony.wall.supplies
    .filter(supply => supply.cargo == :caterpillar)
    .sorted_by(supply => supply.at.x.to_int_clamped())
}

// A place on the supply where a tap doesn't open a card.
fn clear_part(colony: Colony, supply: Supply) -> Vec2 {
  List
      .filled_by(12, k => supply.at + direction(F32(k)) * (supply.radius() - 0.5))
      .first_where(place => subject.at(colony, place) is none)
    else panic("wasps are all over it")
}

test "Undo takes away the last supply only, and then neither it nor Z does anything" {
  set_time_limit(20m)
  visit = open_garden()
  tab = visit.tab
  expect tab.is_disabled("Undo")
  visit.use_tool("Terracotta mud", here)
  visit.use_tool("Caterpillars", there)
  tab.click("Undo")
  expect tab.is_disabled("Undo")

  tab.press("z")
  visit.look()
  expect shows_lump(visit, here, terracotta) and is_plaster(visit.color_at(there))
  expect tab.count(css(".toast")) == 0

  // The keys still work, though the button that had the focus is disabled.
  tab.press("s")
  expect tab.attribute("Sweep away", "aria-pressed") == "true"

  tab.click("Field guide")
  expect tab.has_text(css(".guide"), "The Undo button") and tab.has_text(css(".guide"), "the Z key")
  tab.click(css("summary"))
  expect tab.has_text(css(".shortcuts"), "Undo")
}

test "the garden's sprig comes back as it was, Z refills the basket, and the summer is untouched" {
  set_time_limit(30m)
  var visit = open_garden()
  tab = visit.tab
  visit.back("Dot")
  sprig = sprigs(visit.twin)[1]
  before = picture_of_sprig(visit, sprig.at)
  visit.use_tool("Sweep away", clear_part(visit.twin, sprig))
  tab.click("Undo")
  expect picture_of_sprig(visit, sprig.at) == before and visit.basket() == ["42", "32"]

  visit.use_tool("Slate mud", here)
  expect visit.basket() == ["28", "32"]
  tab.press("z")
  expect visit.basket() == ["42", "32"]

  visit.play_until(colony => colony.last_report is not none)
  expect tab.texts(css(".nameplate")).map(text => text.words().list()[1..3].join(" "))
    == ["Ada 1", "Bea 1", "Cleo 2", "Dot 4", "Edie 3", "Fern 4"]
}

test "the viewer's sprig comes back with its flag and all its caterpillars, out of the basket" {
  set_time_limit(20m)
  visit = open_garden()
  visit.back("Ada")
  visit.tap(there)
  before = picture_of_sprig(visit, there)
  expect visit.basket() == ["42", "24"] and looks_like(before[8], flag_red)

  visit.use_tool("Sweep away", there)
  expect visit.basket() == ["42", "32"]
  visit.tab.click("Undo")
  expect picture_of_sprig(visit, there) == before and visit.basket() == ["42", "24"]
}

test "nothing but another such tap uses up the undo, and a backed mother stays backed" {
  set_time_limit(20m)
  visit = open_garden()
  tab = visit.tab
  visit.use_tool("Plum mud", here)
  visit.use_tool("Sweep away", there)
  visit.back("Ada")
  expect visit.basket() == ["28", "32"]
  for label in ["Peek inside the pots", "Zoom in", "Show all", "Hurry"] { tab.click(label) }

  tab.click("Undo")
  expect visit.basket() == ["42", "32"] and tab.is_visible(css("[aria-label='About Ada'] .star"))
}

test "a swept lump comes back under the one that covered it" {
  set_time_limit(20m)
  visit = open_garden()
  (top, overlap) = (here + vec2(3.5, 0), here + vec2(1.75, 0))
  visit.use_tool("Terracotta mud", here)
  visit.use_tool("Slate mud", top)
  visit.use_tool("Sweep away", here - vec2(2, 0))
  visit.tab.click("Undo")
  visit.look()
  expect shows_lump(visit, here - vec2(1, 0), terracotta) and shows_lump(visit, top, slate)

  visit.tap(overlap)
  visit.look()
  expect shows_lump(visit, here, terracotta) and is_plaster(visit.color_at(top + vec2(2, 0)))
}

test "undoing doesn't turn back time, and a new summer has nothing to undo" {
  set_time_limit(30m)
  var visit = open_garden()
  tab = visit.tab
  (sprig, start) = (sprigs(visit.twin)[0], visit.twin.date.tick)
  visit.use_tool("Sweep away", clear_part(visit.twin, sprig))
  _ = visit.twin.sweep(sprig.at)
  visit.play_until(colony => colony.date.tick == start + 180)
  added = visit.twin.wall.supplies.last() else panic("it's bare")

  tab.click("Play")
  tab.click("Undo")
  expect visit.twin.undo() == sprig and tab.attribute("Play", "aria-pressed") == "true"
  visit.play_until(colony => colony.date.tick == start + 190)
  visit.look()
  expect shows_blossom(visit, sprig.at) and shows_blossom(visit, added.at)

  visit.play_until(colony => colony.date.is_hatching_day())
  visit.use_tool("Slate mud", there)
  _ = visit.twin.put_out(:pellet(:slate), there)
  expect tab.is_enabled("Undo")
  visit.play_until(colony => colony.date.summer == 2 and colony.date.tick == 600)
  expect tab.is_disabled("Undo")
  tab.press("z")
  visit.look()
  expect shows_lump(visit, there, slate)
}

// ## Refusals

fn expect_refusal(tab: BrowserTab) {
  expect tab.is_visible("That can't be undone now.") and tab.is_enabled("Undo")
}

test "with no room for the swept lump, Undo says so, and works once there is" {
  set_time_limit(20m)
  var visit = open_garden()
  tab = visit.tab
  for _ in 0..23 {
    visit.tap(there)
    _ = visit.twin.put_out(:caterpillar, there)
  }

  lump = visit.twin.wall.supplies.first_where(supply => supply.cargo == :pellet(:plum))
    else panic("there's no plum")
  visit.use_tool("Sweep away", clear_part(visit.twin, lump))
  _ = visit.twin.sweep(lump.at)
  visit.play_until(colony => colony.wall.supplies.size == 30)
  tab.click("Undo")
  expect_refusal(tab)

  visit.play_until(colony => colony.wall.supplies.size == 29)
  tab.click("Undo")
  expect tab.is_disabled("Undo")

  // The garden's new lump is plum too, and lies over it. Each has a glint in its middle.
  for is_left in [true, false] {
    visit.tap(lump.at)
    visit.look()
    expect shows_lump(visit, lump.at + vec2(1.5, 0.6), plum) == is_left
  }
}

test "with too little in the basket for the swept lump, Undo says so, and a later sweep is undone" {
  set_time_limit(20m)
  visit = open_garden()
  tab = visit.tab
  lumps = [vec2(432, 120), vec2(504, 120), vec2(888, 240), vec2(888, 384)]
  tab.click("Slate mud")
  for lump in lumps { visit.tap_pixel(lump) }
  tab.click("Sweep away")
  visit.tap_pixel(lumps[0])
  visit.back("Ada")
  tab.click("Undo")
  expect_refusal(tab)
  expect visit.basket() == ["0", "32"]

  visit.tap_pixel(lumps[1])
  expect visit.basket() == ["14", "32"]
  tab.click("Undo")
  expect visit.basket() == ["0", "32"] and tab.is_disabled("Undo")
  visit.look()
  expect lumps.map(lump => shows_lump_at_pixel(visit, lump, usual_scale, slate))
    == [false, true, true, true]
}

test "once mothers have used up the sprig, Z says that it can't be undone" {
  set_time_limit(20m)
  var visit = open_garden()
  visit.back("Ada")
  visit.tap_pixel(vec2(480, 348))
  visit.play_for(20s)
  visit.tab.press("z")
  expect_refusal(visit.tab)
  expect visit.basket() == ["42", "24"]
}
