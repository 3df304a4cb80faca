// Where the garden is in the window, and what hides it.
import shading { Vec2, vec2 }
import test_tabs { BoundingBox, BrowserTab, css }
import ../../life/supplies
import ../../rules/layout
import ../../rules/supply { Supply }
import ./visit { Visit }

// This is worked out from the nameplates, and not from the camera.
pub data Framing { window: BoundingBox, origin: Vec2, scale: F32 }

pub fn framing_of(tab: BrowserTab) -> Framing {
  [ada, bea, ..] = tab.bounding_boxes(css(".nameplate")).map(top_middle) else panic("no nameplates")
  scale = (bea.x - ada.x) / (layout.ledge_of(1).x - layout.ledge_of(0).x)
  origin = ada - (layout.ledge_of(0) + vec2(0, 2.5)) * scale
  Framing { window: tab.bounding_box(css("canvas")), origin, scale }
}

pub fn middle_of(box: BoundingBox) -> Vec2 { top_middle(box) + vec2(0, F32(box.height / 2.0)) }

fn top_middle(box: BoundingBox) -> Vec2 { vec2(F32(box.x + box.width / 2.0), F32(box.y)) }

pub fn Framing.point_over(self, place: Vec2) -> Vec2 { @origin + place * @scale }

pub fn Framing.place_under(self, point: Vec2) -> Vec2 { (point - @origin) / @scale }

pub fn Framing.box_round(self, place: Vec2, half_size: Vec2) -> BoundingBox {
  (corner, size) = (@point_over(place - half_size), half_size * 2 * @scale)
  BoundingBox { x: F64(corner.x), y: F64(corner.y), width: F64(size.x), height: F64(size.y) }
}

pub fn Framing.shows(self, box: BoundingBox) -> Bool {
  0.0 <= box.x <= @window.width - box.width and 0.0 <= box.y <= @window.height - box.height
}

pub const controls = ".toolbar, .masthead, .zoom button, .whole-wall"

pub const messages = ".hint, .headline, .toast"

// Returns those of the boxes that are cut off, or are under something that the selector matches.
pub fn hidden(tab: BrowserTab, boxes: [BoundingBox], selector: Str) -> List<BoundingBox> {
  framing = framing_of(tab)
  covers = tab.bounding_boxes(css(selector))
  boxes.filter(box => not framing.shows(box) or covers.any(cover => cover.overlaps(box)))
}

// ## The whole wall

// Each box takes in the ledge's pots.
pub fn Framing.ledges(self) -> List<BoundingBox> {
  List.filled_by(
    layout.mother_count,
    id => @box_round(layout.ledge_of(id) - vec2(0, 2), vec2(layout.ledge_reach, 6)),
  )
}

fn Framing.supplies(self, supplies: [Supply]) -> List<BoundingBox> {
  supplies.map(supply => @box_round(supply.at, vec2(supply.radius(), supply.radius())))
}

// All of the places where the viewer can put a supply's middle, and a little more.
fn Framing.supply_area(self) -> BoundingBox {
  (first, last) = (supplies.free_place(vec2(-999, -999)), supplies.free_place(vec2(999, 999)))
  @box_round((first + last) / 2, (last - first) / 2 + vec2(0.5, 0.5))
}

pub fn expect_nameplates_apart(tab: BrowserTab) {
  expect not tab.overflows_horizontally(css(".nameplate, .nameplate *"))
  plates = tab.bounding_boxes(css(".nameplate"))
  for k, plate in plates { expect not plates[..k].any(other => other.overlaps(plate)) }
}

pub fn expect_whole_wall(visit: Visit) {
  (tab, framing) = (visit.tab, framing_of(visit.tab))
  expect_nameplates_apart(tab)
  things = framing.ledges()
    + tab.bounding_boxes(css(".nameplate"))
    + framing.supplies(visit.twin.wall.supplies)
  expect hidden(tab, things, "{controls}, {messages}") == []

  // The hint has gone by the time that the viewer has put anything out.
  covers = if tab.is_visible(css(".hint")) { Text(controls) } else { "{controls}, {messages}" }
  expect hidden(tab, [framing.supply_area()], covers) == []
}
