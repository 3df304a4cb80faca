// A label under each ledge, which says whose it is and what she's up to.
import shading { vec2 }
import ../rules/layout { MotherId }
import ./game
import ./toolbar { Swatch }
import ./viewer
import ./words

// In the garden's units. Any wider, and it would run into its neighbor.
const widest: F32 = 58

pub view Nameplates() {
  <div class="nameplates" style.font-size="{shading.clamp(viewer.camera.scale() * 1.55, 10, 17)}px">
    for id in 0..layout.mother_count { <Nameplate id={id}/> }
  </div>
}

view Nameplate(id: MotherId) {
  live point = viewer.camera.point_over(layout.ledge_of(id) + vec2(0, 2.5))
  live name = game.colony.mothers[id].name
  live temperament = game.colony.mothers[id].mind.temperament
  live status = words.status(game.colony, game.colony.mothers[id])

  <button
    type="button"
    class="plain nameplate"
    style.left="{@point.x}px"
    style.top="{@point.y}px"
    style.max-width="{widest * viewer.camera.scale()}px"
    aria-label="About {@name}"
    on.click={viewer.select(:mother(id))}
  >
    <Swatch hex={@temperament.hex}/>
    <b>"{@temperament.label} {@name}"</b>
    <span class="doing">{@status}</span>
  </button>
}
