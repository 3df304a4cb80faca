// What can be seen and reached on a phone. Its buttons are larger if the window has a touch screen.
import random
import shading { direction, vec2 }
import test_tabs { BoundingBox, BrowserTab, css, wait }
import ../life/colony { Colony }
import ../life/subject
import ../life/supplies { Need }
import ../page/words { Status }
import ../rules/layout
import ../rules/wall { Source }
import ./helpers/colors {
  color_of_lump, is_plaster, looks_like, petals, shows_lump_at_pixel, slate,
}
import ./helpers/framing {
  Framing, controls, expect_nameplates_apart, expect_whole_wall, framing_of, hidden, messages,
}
import ./helpers/pointers { touch }
import ./helpers/screens {
  expect_room_everywhere, phones, phones_both_ways, resize, resize_to_whole_wall, windows,
  zoom_out_button,
}
import ./helpers/visit { Visit, card_title, learned_cuckoo, open_garden }

with test_tabs

// Returns the names of the garden's supplies that are in the picture.
fn supplies_drawn(visit: Visit) -> List<Text> {
  visit.look()
  framing = framing_of(visit.tab)
  visit.twin.wall.sources.filter_map(source => {
    (name, hex) = match source.cargo {
      :pellet(clay) => (clay.name, clay.hex)
      :caterpillar => ("sprig", petals)
    }

    // A sprig's flower is only a few pixels across, so this looks all round the middle.
    ring = List.filled_by(6, k => framing.point_over(source.at + direction(F32(k)) * 0.8))
    if ring.any(point => looks_like(visit.color_at_pixel(point), hex)) { Text(name) } else { none }
  })
}

test "held sideways, it opens on every ledge and supply, and the chalk can be swept" {
  set_time_limit(10m)
  visit = open_garden(width: 844, height: 390)
  expect visit.tab.is_visible(css(".hint"))
  expect_whole_wall(visit)
  expect supplies_drawn(visit) == ["slate", "chalk", "sprig", "sprig", "ochre", "plum", "sprig"]

  visit.tab.click("Sweep away")
  visit.tap_pixel(framing_of(visit.tab).point_over(visit.twin.wall.sources[1].at))
  expect supplies_drawn(visit) == ["slate", "sprig", "sprig", "ochre", "plum", "sprig"]
}

test "no wide window hides a ledge, or any place where a supply can lie" {
  set_time_limit(10m)
  visit = open_garden(has_touch: each(false, true))
  for width in [640, 667, 740, 760, 761, 844, 932, 999, 1000, 1280] {
    for height in [320, 360, 390, 430, 500, 630] {
      resize(visit.tab, width, height)
      expect_whole_wall(visit)
    }
  }
}

fn ledges_in_view(tab: BrowserTab) -> Int {
  framing = framing_of(tab)
  framing.ledges().count(ledge => framing.shows(ledge))
}

test "held upright, one tap shows the whole wall, and another goes back to the close view" {
  set_time_limit(10m)
  visit = open_garden(width: 390, height: 800)
  close = framing_of(visit.tab)
  expect ledges_in_view(visit.tab) == 3

  visit.tab.click("Whole wall")
  expect_whole_wall(visit)

  // Putting anything out would have dismissed the hint.
  expect visit.tab.is_visible(css(".hint"))

  visit.tab.click("Close up")
  expect framing_of(visit.tab) == close
}

test "on any phone, a view that has lost a ledge is one tap from the whole wall" {
  set_time_limit(10m)
  visit = open_garden(has_touch: true)
  tab = visit.tab
  for (short, long) in phones {
    for (width, height) in [(short, long), (long, short)] {
      resize(tab, width, height)

      // Following a mother closes in without a pinch, and leaves her card over the wall.
      tab.click("About Cleo")
      tab.click("Follow her")
      wait(500ms)
      expect ledges_in_view(tab) < 6

      tab.tap(zoom_out_button(width))
      tab.click("Close")
      wait(50ms)
      expect_whole_wall(visit)
    }
  }
}

test "with the whole wall in view upright, no nameplate hides another, even on hatching day" {
  set_time_limit(10m)
  var visit = open_garden(width: 390, height: 800)
  visit.play_until(colony => colony.last_report is not none)
  visit.tab.click("Whole wall")
  plates = visit.tab.bounding_boxes(css(".nameplate"))
  for k, plate in plates {
    expect framing_of(visit.tab).shows(plate)
      and not plates[..k].any(other => other.overlaps(plate))
  }
}

test "on hatching day, Cleo's nameplate has all of her counts, on a phone held either way" {
  set_time_limit(10m)
  var visit = open_garden(width: 390, height: 800)
  tab = visit.tab
  visit.play_until(colony => colony.last_report is not none)
  tab.click("Whole wall")
  for (width, height, counts, pictures) in [
    (320, 640, "2 2 1", 1),
    (390, 800, "2 2 1", 1),
    (844, 390, "2 daughters, 2 cuckoos, 1 lost", 0),
  ] {
    resize(tab, width, height)
    expect not tab.overflows_horizontally(css(".nameplate, .doing"))
    expect tab.texts(css(".nameplate"))[2] == "Cleo {counts}"
    for k, count in ["daughters", "cuckoos", "lost"] {
      expect tab.count(css("[aria-label='About Cleo'] span:nth-child({k + 1}) > .count-{count}"))
        == pictures
    }
  }
}

test "on any phone, each of the toolbar's buttons is whole, and clear of the zoom buttons" {
  set_time_limit(10m)
  tab = open_garden(has_touch: true).tab
  for (width, height) in windows {
    resize(tab, width, height)
    expect hidden(tab, tab.bounding_boxes(css(".toolbar button")), ".masthead, .zoom button") == []
  }
}

test "from the smallest phone to the largest, all 14 buttons are in view, and Undo can be tapped" {
  set_time_limit(20m)
  visit = open_garden(has_touch: true)
  tab = visit.tab

  // These are on either side of each width at which the toolbar changes.
  upright = [320, 359, 360, 390, 430].map(width => (width, width * 2))
  sideways = [640, 669, 670, 760, 761, 819, 820, 930, 931, 932].map(width => (width, 320))
  for (width, height) in upright + sideways {
    resize_to_whole_wall(tab, width, height)
    expect_whole_wall(visit)
    buttons = tab.bounding_boxes(css(".toolbar button"))
    expect buttons.size == 14 and buttons.all(box => box.width >= 44.0 and box.height >= 44.0)
    expect hidden(tab, buttons, ".masthead, .zoom button, .whole-wall, {messages}") == []
    for k, button in buttons { expect not buttons[..k].any(other => other.overlaps(button)) }

    touch(tab, framing_of(tab).point_over(vec2(148, 40)))
    expect tab.is_enabled("Undo")
    tab.tap("Undo")
    expect tab.is_disabled("Undo")
  }
}

// ## Later in the summer

test "on hatching day, neither the offer of the results nor the verdict hides any of the wall" {
  set_time_limit(20m)
  var visit = open_garden(width: 844, height: 390, has_touch: true)
  visit.play_until(colony => colony.last_report is not none)
  expect visit.tab.is_visible("All of the pots have hatched.")
  expect_room_everywhere(visit, ".toast")

  visit.tab.resize(844, 390)
  visit.tab.tap("See who judged well")
  visit.tab.click("Back to the wall")
  expect visit.tab.texts(css(".headline")) == ["Dot judged best, with 4 daughters."]
  expect_room_everywhere(visit, ".headline")
}

test "neither a long headline nor the warnings of a crowded wall hide any of it" {
  set_time_limit(20m)
  var visit = open_garden(has_touch: true)
  jar = visit.twin.mothers[4].pot
  visit.play_until(colony => colony.wall.pots[jar].is_sealed())
  expect visit.tab.has_text(css(".headline"), "Edie takes fright, and seals a jar with")
  expect_room_everywhere(visit, ".hint")

  spot = vec2(150, 50)
  visit.tap_pixel(framing_of(visit.tab).point_over(spot))
  expect_room_everywhere(visit, ".headline")

  point = framing_of(visit.tab).point_over(spot)
  for _ in 0..supplies.most_sources { visit.tap_pixel(point) }
  expect visit.tab.has_text(css(".toasts"), "The wall is crowded.")
  expect_room_everywhere(visit, ".toast")
}

// ## The basket

test "on any phone, the basket's counts stay in view, and neither it nor the star hides anything" {
  set_time_limit(20m)
  var visit = open_garden(has_touch: true)
  tab = visit.tab
  visit.back("Cleo")
  expect_room_everywhere(visit, ".hint")

  // The toast is the basket's longest, and by then the date and Cleo's nameplate are too.
  visit.play_until(colony => colony.last_report is not none)
  tab.click("Dismiss")
  point = framing_of(tab).point_over(vec2(150, 50))
  for _ in 0..5 { visit.tap_pixel(point) }
  expect tab.has_text(css(".toasts"), "Your basket has no more caterpillars.")
  expect_room_everywhere(visit, ".toast")

  tab.click("About Cleo")
  for (width, height) in windows {
    resize(tab, width, height)
    expect visit.basket() == ["42", "0"] and not tab.overflows_horizontally(css(".masthead"))
    counts = tab.bounding_boxes(css(".basket b"))
    expect hidden(tab, counts, "{messages}, aside, .whole-wall, .date") == []
  }
}

// ## The results

// Nothing has been scrolled, and so all of this is in the dialog at once.
fn expect_results_show(tab: BrowserTab, width: Int, height: Int) {
  resize(tab, width, height)
  dialog = tab.bounding_box(css(".results"))
  expect framing_of(tab).shows(dialog) and not tab.overflows_horizontally(css(".results, th, td"))
  parts = tab.bounding_boxes(css(".verdict, .backing, .results th, .results td"))
  expect parts.size == 2 + 7 * 6
  for part in parts {
    expect dialog.x <= part.x and part.x + part.width <= dialog.x + dialog.width
    expect dialog.y <= part.y and part.y + part.height <= dialog.y + dialog.height
  }
}

test "on any phone, the verdict, the line on backing and all six mothers' counts show at once" {
  set_time_limit(20m)
  var visit = open_garden(has_touch: true)
  visit.back("Fern")
  visit.play_until(colony => colony.last_report is not none)
  visit.tab.click("See who judged well")
  for (short, long) in phones {
    expect_results_show(visit.tab, short, long)
    expect_results_show(visit.tab, long, short)
  }

  // At these sizes there's room for the rest of the dialog too.
  for (width, height) in [(320, 640), (844, 390)] {
    expect_results_show(visit.tab, width, height)
    (dialog, button) =
      (visit.tab.bounding_box(css(".results")), visit.tab.bounding_box("Back to the wall"))
    expect button.y + button.height <= dialog.y + dialog.height
  }
}

// ## Cards

// A card may cover the wall, but not the controls, and each of its own buttons has to work.
fn expect_card_fits(tab: BrowserTab) {
  for (width, height) in windows {
    resize(tab, width, height)
    expect hidden(tab, [tab.bounding_box(css("aside"))], controls) == []
    if tab.is_visible("Follow her") {
      for is_following in ["true", "false"] {
        tab.click("Follow her")
        expect tab.attribute("Follow her", "aria-pressed") == is_following
      }
    }
  }

  tab.click("Close")
}

test "on any phone, every kind of card is whole and clear of the controls, however long it is" {
  set_time_limit(20m)
  var visit = open_garden(has_touch: true)
  tab = visit.tab
  visit.play_until(colony => learned_cuckoo(colony) is not none)
  pot = visit.twin.wall.pots.find_where(jar => jar.is_sealed()) else panic("none is sealed")
  for (place, title) in [
    (learned_cuckoo(visit.twin) else panic("she's gone"), "A cuckoo wasp"),
    (layout.place_of(pot), "'s jar"),
    (visit.twin.mothers[2].body.at, visit.twin.mothers[2].name[..]),
  ] {
    resize(tab, 960, 600)
    if tab.is_enabled("Show all") { tab.click("Show all") }
    visit.tap_pixel(framing_of(tab).point_over(place))
    expect tab.has_text(css("aside h2"), title)
    expect_card_fits(tab)
  }
}

test "on an upright phone, the hint waits while a card is open" {
  set_time_limit(10m)
  tab = open_garden(width: 320, height: 640, has_touch: true).tab
  for (width, height) in phones {
    resize(tab, width, height)
    expect tab.is_visible(css(".hint"))
    tab.click("About Edie")
    expect card_title(tab) == ["Wary Edie"] and not tab.is_visible(css(".hint"))
    tab.click("Close")
  }
}

test "on any phone, a toast keeps clear of an open card's buttons, and both can be tapped" {
  set_time_limit(20m)
  var visit = open_garden(width: 390, height: 800, has_touch: true)
  tab = visit.tab
  tab.click("Whole wall")
  tab.click("About Dot")
  visit.play_until(colony => colony.last_report is not none)
  expect tab.is_visible("All of the pots have hatched.")
  for (width, height) in phones_both_ways {
    resize_to_whole_wall(tab, width, height)
    expect_whole_wall(visit)
    card = if width < height { "aside" } else { "aside button" }
    expect hidden(tab, [tab.bounding_box(css(".toast"))], "{controls}, .headline, {card}") == []
  }

  resize(tab, 390, 800)
  tab.tap("Follow her")
  expect tab.attribute("Follow her", "aria-pressed") == "true"
  tab.tap("See who judged well")
  expect tab.is_visible(css(".results"))
}

test "on an upright phone, even a cuckoo's long card leaves room for a toast" {
  set_time_limit(20m)
  var visit = open_garden(has_touch: true)
  tab = visit.tab
  visit.play_until(colony => learned_cuckoo(colony) is not none)
  for _ in 0..supplies.most_sources { visit.tap(vec2(150, 50)) }
  visit.tap(learned_cuckoo(visit.twin) else panic("she's gone"))
  expect card_title(tab) == ["A cuckoo wasp"] and tab.has_text(css(".toasts"), "is crowded.")
  for (width, height) in phones {
    resize(tab, width, height)
    expect hidden(tab, [tab.bounding_box(css(".toast"))], "{controls}, aside") == []
    expect hidden(tab, tab.bounding_boxes(css("aside button")), "{controls}, {messages}") == []
  }
}

// ## Nameplates

// In pixels, the most that any nameplate has needed for who she is, and for what it says of her.
data Widest { name: F64 = 0.0, doing: F64 = 0.0 }

// These are the narrowest windows for each of the nameplates' three wordings.
const tightest = [(320, 640), (561, 800), (694, 800)]

// The widest name has to fit with the widest words, so this covers pairs that it never saw.
fn expect_room_for_words(tab: BrowserTab, edit widest: List<Widest>) {
  for k, (width, height) in tightest {
    resize_to_whole_wall(tab, width, height)
    expect_nameplates_apart(tab)

    (plates, doings) = (tab.bounding_boxes(css(".nameplate")), tab.bounding_boxes(css(".doing")))
    for id, plate in plates {
      widest[k].name = max(widest[k].name, plate.width - doings[id].width)
      widest[k].doing = max(widest[k].doing, doings[id].width)
    }

    // The closest ledges are 60 units apart, and some of that is left for wider fonts.
    expect widest[k].name + widest[k].doing <= F64(56 * framing_of(tab).scale)
  }
}

// Sweeps away all that meets this need, and plays on until a mother has to wait for it.
fn run_short_of(edit visit: Visit, need: Need) {
  visit.tab.click("Sweep away")
  for source in copy visit.twin.wall.sources {
    if not need.is_met_by(source) { continue }
    visit.tap_pixel(framing_of(visit.tab).point_over(source.at))
    _ = visit.twin.sweep(source.at)
  }

  visit.play_until(colony => colony.mothers.any(mother => mother.activity == :waiting(need)))
  expect visit.tab.has_text(css(".nameplates"), "needs")
}

// The garden has just had its chance to add more, and no wasp is in the broom's way.
fn is_time_to_sweep(colony: Colony, need: Need) -> Bool {
  colony.date.tick % 240 < 30
    and colony.mothers.any(mother => mother.activity == :laying or need == :mud)
    and colony.wall.sources.all(
      source => not need.is_met_by(source) or subject.at(colony, source.at) is none
    )
}

test "where room is tightest, nameplates are whole and apart, whatever the name and the status" {
  set_time_limit(120m)
  var visit = open_garden(has_touch: true), widest = List.filled(tightest.size, Widest {})
  var seen = Set<Status>()
  while not seen.has(:done) {
    visit.play_until(
      colony => colony.mothers.any(mother => not seen.has(words.status(colony, mother)))
    )
    for mother in visit.twin.mothers { seen.add(words.status(visit.twin, mother)) }
    expect_room_for_words(visit.tab, edit widest)
  }

  // That's all that she can be doing, apart from waiting for mud or prey.
  expect seen.size == Status.all.size - 2

  visit.play_until(colony => colony.last_report is not none)
  expect_room_for_words(visit.tab, edit widest)

  // The longest names come in the next two summers.
  for summer in 2..=3 {
    visit.play_until(colony => colony.date.summer == summer)
    expect_room_for_words(visit.tab, edit widest)
  }

  for need in Need.all {
    visit.play_until(colony => is_time_to_sweep(colony, need))
    run_short_of(edit visit, need)
    expect_room_for_words(visit.tab, edit widest)
  }
}

// ## Supplies by a nameplate

test "mud that's put by Ada's ledge shows plainly, and the broom gets at it" {
  set_time_limit(20m)
  visit = open_garden(width: 390, height: 800, has_touch: true)
  tab = visit.tab
  tab.click("Whole wall")
  framing = framing_of(tab)
  tab.click("Slate mud")
  touch(tab, framing.point_over(vec2(66, 28)))
  visit.look()
  lump = framing.point_over(vec2(66, 36))
  expect shows_lump_at_pixel(visit, lump, framing.scale, slate)
  expect not tab.bounding_box("About Ada").overlaps(framing.box_round(vec2(66, 36), vec2(3, 3)))

  tab.click("Sweep away")
  tab.tap("About Ada")
  expect card_title(tab) == ["Bold Ada"]
  tab.click("Close")
  visit.look()
  expect shows_lump_at_pixel(visit, lump, framing.scale, slate)

  touch(tab, lump)
  visit.look()
  expect card_title(tab) == [] and is_plaster(color_of_lump(visit, lump, framing.scale))
}

// Whether any of the supply's outline is behind the box.
fn Framing.is_behind(self, source: Source, box: BoundingBox) -> Bool {
  (middle, corner) = (@point_over(source.at), vec2(F32(box.x), F32(box.y)))
  nearest = middle.max(corner).min(corner + vec2(F32(box.width), F32(box.height)))
  (nearest - middle).length() < source.radius() * @scale
}

// A nameplate that has lost its backing is only letters.
fn expect_supplies_show(visit: Visit, framing: Framing) {
  expect_nameplates_apart(visit.tab)
  expect visit.tab.bounding_boxes(css(".nameplate")).all(plate => framing.shows(plate))
  for plate in visit.tab.bounding_boxes(css(".nameplate:not(.see-through)")) {
    expect not visit.twin.wall.sources.any(source => framing.is_behind(source, plate))
  }
}

test "however the ledges are heaped with supplies, no nameplate keeps one from the eye or broom" {
  set_time_limit(30m)
  (width, height) = each((320, 640), (844, 390), (1280, 630))
  var visit = open_garden(width: width, height: height), rng = random.new(u64(width))
  tab = visit.tab
  if tab.is_visible("Whole wall") { tab.click("Whole wall") }
  (framing, from_garden) = (framing_of(tab), visit.twin.wall.sources.size)

  // A tap on a ledge puts the supply just under it.
  while visit.twin.wall.sources.size < supplies.most_sources {
    place = layout.ledge_of(rng.below(3) * 2) + vec2(supplies.between(edit rng, -22, 22), 0)
    if subject.at(visit.twin, place) is not none { continue }
    is_mud = rng.chance(0.7)
    tab.click(if is_mud { "Slate mud" } else { "Caterpillars" })
    visit.tap_pixel(framing.point_over(place))
    _ = visit.twin.put_out(if is_mud { :pellet(:slate) } else { :caterpillar }, place)
    expect_supplies_show(visit, framing)
  }

  // The newest is on top, so a tap anywhere in its outline takes it, unless a wasp or a pot is
  // there.
  tab.click("Sweep away")
  heaped = copy visit.twin.wall.sources[from_garden..]
  for source in reverse heaped {
    places = List.filled_by(
      20,
      _ => source.at
        + direction(supplies.between(edit rng, 0, 6.3)) * supplies.between(
          edit rng,
          0,
          source.radius() - 1,
        ),
    )
    place = places.first_where(inside => subject.at(visit.twin, inside) is none) else continue
    visit.tap_pixel(framing.point_over(place))
    _ = visit.twin.sweep(place)
    expect card_title(tab) == []
    expect_supplies_show(visit, framing)
  }

  visit.look()
  left = visit.twin.wall.sources[from_garden..]
  expect left.size <= 3
  for source in heaped {
    if left.any(other => layout.are_within(other.at, source.at, 8)) { continue }
    expect not shows_lump_at_pixel(visit, framing.point_over(source.at), framing.scale, slate)
  }
}

test "only the broom reaches through a nameplate, and only inside a supply's outline" {
  set_time_limit(20m)
  visit = open_garden(width: 320, height: 640, has_touch: true)
  tab = visit.tab
  tab.click("Whole wall")
  framing = framing_of(tab)

  // These leave Ada's nameplate nowhere to go but the left, where it's over the first.
  tab.click("Slate mud")
  for x in [32, 54, 64, 74] {
    touch(tab, framing.point_over(vec2(F32(x), if x == 32 { 31 } else { 29 })))
  }

  (lump, beside) = (framing.point_over(vec2(32, 36)), framing.point_over(vec2(37, 36)))
  plate = tab.bounding_box(css(".see-through"))
  expect plate.x < F64(lump.x) and F64(beside.x) < plate.x + plate.width

  for (tool, point) in [("Slate mud", lump), ("Sweep away", beside)] {
    tab.click(tool)
    touch(tab, point)
    expect card_title(tab) == ["Bold Ada"]
    tab.click("Close")
  }

  tab.press_in("About Ada", "enter")
  expect card_title(tab) == ["Bold Ada"] and tab.count(css(".see-through")) == 1
  tab.click("Close")

  touch(tab, lump)
  expect card_title(tab) == [] and tab.count(css(".see-through")) == 0
}
