// What the nameplates say, how they fit, and how they keep off the supplies.
import random
import shading { direction, vec2 }
import test_tabs { BoundingBox, BrowserTab, css }
import ../life/chance
import ../life/colony { Colony }
import ../life/subject
import ../life/supplies { Need }
import ../page/words { Status }
import ../rules/layout
import ../rules/supply { Supply, most_supplies }
import ./helpers/colors { color_of_lump, is_plaster, shows_lump_at_pixel, slate }
import ./helpers/framing { Framing, expect_nameplates_apart, framing_of }
import ./helpers/pointers { touch }
import ./helpers/screens { resize, resize_to_whole_wall }
import ./helpers/visit { Visit, card_title, open_garden }

with test_tabs

test "nameplates and the headline say what the mothers are doing" {
  set_time_limit(10m)
  var visit = open_garden()
  expect visit.tab.texts(css(".nameplate b"))
    == ["Bold Ada", "Watchful Bea", "Wary Cleo", "Watchful Dot", "Wary Edie", "Bold Fern"]
  plate = visit.tab.bounding_box("About Cleo")
  expect (plate.x + plate.width / 2.0 - 240.0).abs() < 1.0 and 290.0 < plate.y < 310.0

  visit.play_until(colony => colony.mothers[4].sealing == :afraid)
  expect visit.tab.texts(css(".doing"))[4] == "sealing early"
  jar = visit.twin.mothers[4].pot
  visit.play_until(colony => colony.wall.pots[jar].is_sealed())
  expect visit.tab.texts(css(".headline"))
    == ["Edie takes fright, and seals a jar with {visit.twin.wall.pots[jar].food} caterpillars."]
}

// ## Where room is tight

test "with the whole wall in view upright, no nameplate hides another, even on hatching day" {
  set_time_limit(10m)
  var visit = open_garden(width: 390, height: 800)
  visit.play_until(colony => colony.last_report is not none)
  visit.tab.click("Whole wall")
  plates = visit.tab.bounding_boxes(css(".nameplate"))
  for k, plate in plates {
    expect framing_of(visit.tab).shows(plate)
      and not plates[..k].any(other => other.overlaps(plate))
  }
}

test "on hatching day, Cleo's nameplate has all of her counts, on a phone held either way" {
  set_time_limit(10m)
  var visit = open_garden(width: 390, height: 800)
  tab = visit.tab
  visit.play_until(colony => colony.last_report is not none)
  tab.click("Whole wall")
  for (width, height, counts, pictures) in [
    (320, 640, "2 2 1", 1),
    (390, 800, "2 2 1", 1),
    (844, 390, "2 daughters, 2 cuckoos, 1 lost", 0),
  ] {
    resize(tab, width, height)
    expect not tab.overflows_horizontally(css(".nameplate, .doing"))
    expect tab.texts(css(".nameplate"))[2] == "Cleo {counts}"
    for k, count in ["daughters", "cuckoos", "lost"] {
      expect tab.count(css("[aria-label='About Cleo'] span:nth-child({k + 1}) > .count-{count}"))
        == pictures
    }
  }
}

// In pixels, the most that any nameplate has needed for who she is, and for what it says of her.
data Widest { name: F64 = 0.0, doing: F64 = 0.0 }

// These are the narrowest windows for each of the nameplates' three wordings.
const tightest = [(320, 640), (561, 800), (694, 800)]

// The widest name has to fit with the widest words, so this covers pairs that it never saw.
fn expect_room_for_words(tab: BrowserTab, edit widest: List<Widest>) {
  for k, (width, height) in tightest {
    resize_to_whole_wall(tab, width, height)
    expect_nameplates_apart(tab)

    (plates, doings) = (tab.bounding_boxes(css(".nameplate")), tab.bounding_boxes(css(".doing")))
    for id, plate in plates {
      widest[k].name = max(widest[k].name, plate.width - doings[id].width)
      widest[k].doing = max(widest[k].doing, doings[id].width)
    }

    // The closest ledges are 60 units apart, and some of that is left for wider fonts.
    expect widest[k].name + widest[k].doing <= F64(56 * framing_of(tab).scale)
  }
}

// Sweeps away all that meets this need, and plays on until a mother has to wait for it.
fn run_short_of(edit visit: Visit, need: Need) {
  visit.tab.click("Sweep away")
  for supply in copy visit.twin.wall.supplies {
    if not need.is_met_by(supply) { continue }
    visit.tap_pixel(framing_of(visit.tab).point_over(supply.at))
    _ = visit.twin.sweep(supply.at)
  }

  visit.play_until(colony => colony.mothers.any(mother => mother.activity == :waiting(need)))
  expect visit.tab.has_text(css(".nameplates"), "needs")
}

// The garden has just had its chance to add more, and no wasp is in the broom's way.
fn is_time_to_sweep(colony: Colony, need: Need) -> Bool {
  colony.date.tick % 240 < 30
    and colony.mothers.any(mother => mother.activity == :laying or need == :mud)
    and colony.wall.supplies.all(
      supply => not need.is_met_by(supply) or subject.at(colony, supply.at) is none
    )
}

test "where room is tightest, nameplates are whole and apart, whatever the name and the status" {
  set_time_limit(120m)
  var visit = open_garden(has_touch: true), widest = List.filled(tightest.size, Widest {})
  var seen = Set<Status>()
  while not seen.has(:done) {
    visit.play_until(
      colony => colony.mothers.any(mother => not seen.has(words.status(colony, mother)))
    )
    for mother in visit.twin.mothers { seen.add(words.status(visit.twin, mother)) }
    expect_room_for_words(visit.tab, edit widest)
  }

  // That's all that she can be doing, apart from waiting for mud or prey.
  expect seen.size == Status.all.size - 2

  visit.play_until(colony => colony.last_report is not none)
  expect_room_for_words(visit.tab, edit widest)

  // The longest names come in the next two summers.
  for summer in 2..=3 {
    visit.play_until(colony => colony.date.summer == summer)
    expect_room_for_words(visit.tab, edit widest)
  }

  for need in Need.all {
    visit.play_until(colony => is_time_to_sweep(colony, need))
    run_short_of(edit visit, need)
    expect_room_for_words(visit.tab, edit widest)
  }
}

// ## Supplies by a nameplate

test "mud that's put by Ada's ledge shows plainly, and the broom gets at it" {
  set_time_limit(20m)
  visit = open_garden(width: 390, height: 800, has_touch: true)
  tab = visit.tab
  tab.click("Whole wall")
  framing = framing_of(tab)
  tab.click("Slate mud")
  touch(tab, framing.point_over(vec2(66, 28)))
  visit.look()
  lump = framing.point_over(vec2(66, 36))
  expect shows_lump_at_pixel(visit, lump, framing.scale, slate)
  expect not tab.bounding_box("About Ada").overlaps(framing.box_round(vec2(66, 36), vec2(3, 3)))

  tab.click("Sweep away")
  tab.tap("About Ada")
  expect card_title(tab) == ["Bold Ada"]
  tab.click("Close")
  visit.look()
  expect shows_lump_at_pixel(visit, lump, framing.scale, slate)

  touch(tab, lump)
  visit.look()
  expect card_title(tab) == [] and is_plaster(color_of_lump(visit, lump, framing.scale))
}

// Whether any of the supply's outline is behind the box.
fn Framing.is_behind(self, supply: Supply, box: BoundingBox) -> Bool {
  (middle, corner) = (@point_over(supply.at), vec2(F32(box.x), F32(box.y)))
  nearest = middle.max(corner).min(corner + vec2(F32(box.width), F32(box.height)))
  (nearest - middle).length() < supply.radius() * @scale
}

// A nameplate that has lost its backing is only letters.
fn expect_supplies_show(visit: Visit, framing: Framing) {
  expect_nameplates_apart(visit.tab)
  expect visit.tab.bounding_boxes(css(".nameplate")).all(plate => framing.shows(plate))
  for plate in visit.tab.bounding_boxes(css(".nameplate:not(.see-through)")) {
    expect not visit.twin.wall.supplies.any(supply => framing.is_behind(supply, plate))
  }
}

test "however the ledges are heaped with supplies, no nameplate keeps one from the eye or broom" {
  set_time_limit(30m)
  (width, height) = each((320, 640), (844, 390), (1280, 630))
  var visit = open_garden(width: width, height: height), rng = random.new(u64(width))
  tab = visit.tab
  if tab.is_visible("Whole wall") { tab.click("Whole wall") }
  (framing, from_garden) = (framing_of(tab), visit.twin.wall.supplies.size)

  // A tap on a ledge puts the supply just under it.
  while visit.twin.wall.supplies.size < most_supplies {
    place = layout.ledge_of(rng.below(3) * 2) + vec2(chance.between(edit rng, -22, 22), 0)
    if subject.at(visit.twin, place) is not none { continue }
    is_mud = rng.chance(0.7)
    tab.click(if is_mud { "Slate mud" } else { "Caterpillars" })
    visit.tap_pixel(framing.point_over(place))
    _ = visit.twin.put_out(if is_mud { :pellet(:slate) } else { :caterpillar }, place)
    expect_supplies_show(visit, framing)
  }

  // The newest is on top, so a tap anywhere in its outline takes it, unless a wasp or a pot is
  // there.
  tab.click("Sweep away")
  heaped = copy visit.twin.wall.supplies[from_garden..]
  for supply in reverse heaped {
    places = List.filled_by(
      20,
      _ => supply.at
        + direction(chance.between(edit rng, 0, 6.3)) * chance.between(
          edit rng,
          0,
          supply.radius() - 1,
        ),
    )
    place = places.first_where(inside => subject.at(visit.twin, inside) is none) else continue
    visit.tap_pixel(framing.point_over(place))
    _ = visit.twin.sweep(place)
    expect card_title(tab) == []
    expect_supplies_show(visit, framing)
  }

  visit.look()
  left = visit.twin.wall.supplies[from_garden..]
  expect left.size <= 3
  for supply in heaped {
    if left.any(other => layout.are_within(other.at, supply.at, 8)) { continue }
    expect not shows_lump_at_pixel(visit, framing.point_over(supply.at), framing.scale, slate)
  }
}

test "only the broom reaches through a nameplate, and only inside a supply's outline" {
  set_time_limit(20m)
  visit = open_garden(width: 320, height: 640, has_touch: true)
  tab = visit.tab
  tab.click("Whole wall")
  framing = framing_of(tab)

  // These leave Ada's nameplate nowhere to go but the left, where it's over the first.
  tab.click("Slate mud")
  for x in [32, 54, 64, 74] {
    touch(tab, framing.point_over(vec2(F32(x), if x == 32 { 31 } else { 29 })))
  }

  (lump, beside) = (framing.point_over(vec2(32, 36)), framing.point_over(vec2(37, 36)))
  plate = tab.bounding_box(css(".see-through"))
  expect plate.x < F64(lump.x) and F64(beside.x) < plate.x + plate.width

  for (tool, point) in [("Slate mud", lump), ("Sweep away", beside)] {
    tab.click(tool)
    touch(tab, point)
    expect card_title(tab) == ["Bold Ada"]
    tab.click("Close")
  }

  tab.press_in("About Ada", "enter")
  expect card_title(tab) == ["Bold Ada"] and tab.count(css(".see-through")) == 1
  tab.click("Close")

  touch(tab, lump)
  expect card_title(tab) == [] and tab.count(css(".see-through")) == 0
}
