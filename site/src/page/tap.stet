// A tap, by a pointer or by Enter at the cross. aim.stet has the rule for what it does.
import shading { Vec2 }
import ./aim { Aim }
import ./elements
import ./game
import ./preview
import ./tools
import ./viewer
import ./viewpoint

// Finds what's at a point of the window, as the press begins.
pub fn aim_at(point: Vec2) -> Aim {
  Aim.new(game.colony, viewpoint.camera.place_under(point), elements.nameplate_at(point))
}

pub fn carry_out(aimed: Aim) {
  preview.hide()
  match aimed.effect(game.colony.date.summer, tools.held == :broom) {
    :open(found) => viewer.select(found)
    :use_tool(place) => tools.use_at(place)
    :nothing => {}
  }
}
