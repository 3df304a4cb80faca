// The tool that the viewer is holding.
import shading { Vec2 }
import ../rules/cargo { Cargo }
import ./game

pub type Tool = supply(Cargo) | broom

pub var held = Tool.supply(:caterpillar)
pub var has_used_one = false

pub fn choose(tool: Tool) { @held = tool }

pub fn use_at(place: Vec2) {
  @has_used_one = true
  match @held {
    :supply(cargo) => game.put_out(cargo, place)
    :broom => game.sweep(place)
  }
}
