// What the viewer has chosen to see, which each frame is drawn from.
import ../life/subject { Subject }
import ../picture/scene { Shot }
import ./game
import ./preview
import ./rosettes
import ./viewpoint

pub var is_peeking = false

pub fn toggle_peeking() { @is_peeking = not @is_peeking }

// Opens a card, or with none, closes it.
pub fn select(chosen: Subject?) {
  viewpoint.stop_following()
  game.select(chosen)
}

pub fn shot() -> Shot {
  Shot {
    camera: viewpoint.camera.view(),
    preview: preview.shown(),
    selected: game.selected,
    is_peeking: @is_peeking,
    bursts: game.bursts,
    rosettes: rosettes.ledges.keys(),
  }
}
