// Measures the page's elements, as they're drawn now. Points are in the window's CSS pixels.
import browser
import shading { Vec2, vec2 }
import ../rules/layout { MotherId }
import ./clearing { Cover }

// The card, the controls and the messages.
pub fn covers() -> List<Cover> {
  document.query_selector_all(".panel, .zoom button, .toast")
    .map(element => element.get_bounding_client_rect())
    .filter(box => box.width > 0.0)
    .map(box => Cover {
      from: vec2(F32(box.left), F32(box.top)),
      to: vec2(F32(box.right), F32(box.bottom)),
    })
}

// The element that a click at this point would land on.
pub fn at(point: Vec2) -> Element? { document.element_from_point(F64(point.x), F64(point.y)) }

pub fn nameplate_at(point: Vec2) -> MotherId? {
  plate = try at(point)?.closest(".nameplate")
  MotherId.of(try plate.get_attribute("data-mother")?.to_int())
}
