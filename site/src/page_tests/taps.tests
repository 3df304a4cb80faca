// What a tap does, and what it's aimed at. broom.tests has which supply a sweep takes.
import random
import shading { Vec2, vec2 }
import test_tabs { BrowserTab, css, wait }
import ../life/chance
import ../life/supplies
import ../rules/layout
import ./helpers/colors {
  is_plaster, shows_caterpillar, shows_lump, shows_lump_at_pixel, shows_no_lump, slate,
}
import ./helpers/framing { framing_of, middle_of }
import ./helpers/pointers { Pointer }
import ./helpers/visit { Visit, card_title, open_garden, usual_scale }

with test_tabs

test "the viewer puts out mud and caterpillars, and sweeps them away" {
  set_time_limit(40m)
  visit = open_garden()
  (sprig, mud) = (vec2(142, 22), vec2(86, 20))
  visit.tap(sprig)
  visit.tab.click("Slate mud")
  visit.tap(mud)
  visit.look()
  expect shows_caterpillar(visit, sprig)
  expect shows_lump(visit, mud, slate)

  // A faint copy under the mouse shows where the next lump would go.
  visit.point_at(vec2(72, 20))
  visit.look()
  expect not is_plaster(visit.color_at(vec2(72, 20)))

  visit.tab.click("Sweep away")
  visit.tap(mud)
  visit.look()
  expect shows_no_lump(visit, mud) and shows_caterpillar(visit, sprig)
  expect is_plaster(visit.color_at(vec2(72, 20)))
}

// The hint goes at the first tap that puts something out or sweeps.
fn has_used_a_tool(visit: Visit) -> Bool { not visit.tab.is_visible(css(".hint")) }

test "a tap on a lid, or on a mother's abdomen, opens a card and sweeps nothing" {
  set_time_limit(10m)
  visit = open_garden()
  fern = visit.twin.mothers[5].body
  visit.tab.click("Sweep away")
  for (place, title) in [
    (layout.rim_of(6, 6) - vec2(0, 0.5), "Bea's jar"),
    (fern.at - fern.facing * 4, "Bold Fern"),
  ] {
    visit.tap(place)
    expect card_title(visit.tab) == [title] and not has_used_a_tool(visit)
    visit.tab.click("Close")
  }

  visit.tap(vec2(86, 20))
  expect has_used_a_tool(visit)
}

test "a tap on a wasp that has just hatched opens the card of her jar" {
  set_time_limit(10m)
  var visit = open_garden()
  visit.play_until(colony => (colony.brood.of_pot(18)?.age else 0) > 3)
  visit.tap((visit.twin.brood.of_pot(18) else panic("it hasn't hatched")).body.at)
  expect card_title(visit.tab) == ["Dot's jar"]
  expect visit.tab.has_text(css("aside"), "A daughter hatched.")
}

test "a right click neither puts anything out nor sweeps" {
  set_time_limit(10m)
  visit = open_garden()
  for tool in ["Slate mud", "Sweep away"] {
    visit.tab.click(tool)
    visit.point_at(visit.twin.wall.supplies[0].at)
    visit.tab.right_click(css("canvas"))
    expect not has_used_a_tool(visit)
  }

  visit.tap(visit.twin.wall.supplies[0].at)
  expect has_used_a_tool(visit)
}

// ## While the wasps are moving

// Sets time going with a key, and at once holds the pointer down.
fn hold(tab: BrowserTab, key: Str, pointer: Pointer, point: Vec2, time: Duration) {
  tab.press(key)
  pointer.press(tab, point)
  wait(time)
  pointer.lift(tab)
}

// Ada is backed, so that the basket shows what a tap has spent.
fn open_with_basket() -> Visit {
  visit = open_garden()
  visit.back("Ada")
  expect visit.twin.date.tick == 8583 and visit.basket() == ["42", "32"]
  visit
}

test "a press on Edie opens her card and spends nothing, though she has flown on" {
  set_time_limit(10m)
  (key, pointer, time) = each(
    ("p", Pointer.mouse, 170ms),
    ("p", Pointer.mouse, 2s),
    ("h", Pointer.mouse, 80ms),
    ("p", Pointer.finger, 170ms),
  )
  visit = open_with_basket()
  hold(visit.tab, key, pointer, vec2(359, 361), time)
  expect card_title(visit.tab) == ["Wary Edie"]
  expect visit.basket() == ["42", "32"] and visit.tab.is_disabled("Undo")
}

test "a press on Fern with the broom opens her card, and leaves the sprig that she was over" {
  set_time_limit(10m)
  var visit = open_with_basket()
  visit.tab.click("Sweep away")
  visit.play_until(colony => colony.date.tick == 8600)
  hold(visit.tab, "p", :mouse, vec2(855, 464), 200ms)
  expect card_title(visit.tab) == ["Bold Fern"] and visit.tab.is_disabled("Undo")
}

test "a press on bare wall puts out a sprig as it lifts, though Edie has flown there" {
  set_time_limit(10m)
  visit = open_with_basket()
  visit.tab.press("p")
  Pointer.mouse.press(visit.tab, vec2(430, 445))
  wait(500ms)
  expect visit.basket() == ["42", "32"]

  Pointer.mouse.lift(visit.tab)
  expect visit.basket() == ["42", "24"] and card_title(visit.tab) == []
}

test "if the tool is changed during a press, it's the new one that acts" {
  set_time_limit(20m)
  visit = open_with_basket()
  expect visit.tab.attribute("Caterpillars", "aria-pressed") == "true"
  point = vec2(888, 240)
  Pointer.mouse.press(visit.tab, point)
  visit.tab.press("4")
  Pointer.mouse.lift(visit.tab)
  visit.look()
  expect shows_lump_at_pixel(visit, point, usual_scale, slate) and visit.basket() == ["28", "32"]
}

// ## Whatever is pressed, for however long

// The card that's open, and whether a supply has been put out or swept.
data Outcome { card: List<Text>, has_changed_supplies: Bool }

// Returns what a tap has done, and takes it back.
fn take_outcome(tab: BrowserTab) -> Outcome {
  outcome = Outcome { card: card_title(tab), has_changed_supplies: tab.is_enabled("Undo") }
  tab.press("z")
  tab.press("escape")
  outcome
}

// There's a point in each list for each wasp, pot, supply and nameplate, and one for where each
// mother is about to be.
fn things_to_press(visit: Visit) -> List<List<Vec2>> {
  (colony, framing) = (visit.twin, framing_of(visit.tab))
  var soon = copy colony
  for _ in 0..20 { soon.step() }
  places = [
    colony.mothers.map(mother => mother.body.at),
    colony.cuckoos.map(thief => thief.body.at),
    colony.mothers.map(mother => layout.place_of(mother.pot)),
    colony.wall.supplies.map(supply => supply.at),
    soon.mothers.map(mother => mother.body.at),
  ]
  places.map(group => group.map(place => framing.point_over(place)))
    + [visit.tab.bounding_boxes(css(".nameplate")).map(middle_of)]
}

test "however long a press is held while time passes, it does what a tap did while paused" {
  set_time_limit(20m)
  pointer = each(Pointer.all)
  var visit = open_garden(), rng = random.new(u64(Int(pointer))), seen = Set<(Int, Bool)>()
  tab = visit.tab
  for round in 0..36 {
    groups = things_to_press(visit)
    thing = rng.choice(groups[round % groups.size]) else panic("there are some of each")
    point = thing + vec2(chance.between(edit rng, -6, 6), chance.between(edit rng, -6, 6))
    if not (0 < point.x < 960 and 60 < point.y < 545) { continue }
    tab.press(rng.choice(["c", "4", "s"]) else panic("there are three"))
    pointer.tap(tab, point)
    paused = take_outcome(tab)

    pointer.press(tab, point)
    visit.play_for(
      Duration.from_ms(50 + rng.below(600)),
      key: if rng.chance(0.5) { "p" } else { "h" },
    )
    pointer.lift(tab)
    expect take_outcome(tab) == paused
    seen.add((paused.card.size, paused.has_changed_supplies))
  }

  expect seen.has((1, false)) and seen.has((0, true)) and not seen.has((1, true))
}

test "while the view follows a wasp, a press on the wall or a nameplate stays with what it was on" {
  set_time_limit(20m)
  var visit = open_garden()
  tab = visit.tab
  tab.click("Slate mud")
  tab.click("About Edie")
  tab.click("Follow her")
  visit.skip(3s)
  (before, place) = (framing_of(tab), vec2(76, 54))
  Pointer.mouse.press(tab, before.point_over(place))
  visit.play_for(1s)
  Pointer.mouse.lift(tab)
  expect (framing_of(tab).origin - before.origin).length() > 100

  tab.click("Show all")
  visit.look()
  expect shows_lump(visit, supplies.free_place(place), slate)

  tab.click("Undo")
  for _ in 0..2 { tab.click("Follow her") }
  visit.skip(3s)
  plate = tab.bounding_box("About Edie")
  Pointer.mouse.press(tab, middle_of(plate))
  visit.play_for(2s)
  Pointer.mouse.lift(tab)
  expect not tab.bounding_box("About Edie").overlaps(plate)
  expect card_title(tab) == ["Wary Edie"] and tab.attribute("Follow her", "aria-pressed") == "false"
  expect tab.is_disabled("Undo")
}

test "if a new summer comes during a press, only one on bare wall does anything" {
  set_time_limit(20m)
  var visit = open_garden()
  tab = visit.tab

  // The wasps are about to fly off.
  visit.play_for(47s, key: "h")
  (colony, framing) = (visit.twin, framing_of(tab))
  (point, is_bare) = each(
    (framing.point_over(colony.mothers[0].body.at), false),
    (framing.point_over(colony.cuckoos[0].body.at), false),
    (framing.point_over(layout.place_of(12)), false),
    (middle_of(tab.bounding_box("About Dot")), false),
    (framing.point_over(vec2(148, 40)), true),
  )

  Pointer.mouse.press(tab, point)
  visit.play_for(5s, key: "h")
  Pointer.mouse.lift(tab)
  expect visit.twin.date.summer == 2
  expect take_outcome(tab) == Outcome { card: [], has_changed_supplies: is_bare }
}
