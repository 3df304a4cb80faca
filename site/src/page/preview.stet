// The faint supply under a mouse, which shows what a click would put out.
import shading { Vec2 }
import ../life/subject
import ../life/supplies
import ../rules/supply { Supply }
import ./game
import ./tools
import ./viewpoint

// Where the mouse is resting in the window.
var hover: Vec2? = none

pub fn show_at(point: Vec2) { @hover = point }

pub fn hide() { @hover = none }

pub fn shown() -> Supply? {
  :supply(cargo) = tools.held else return none
  place = viewpoint.camera.place_under(try @hover)
  left = game.contest.left_of(cargo)
  if left == 0 or subject.at(game.colony, place) is not none { return none }
  supplies.flagged_supply(place, cargo, left)
}
