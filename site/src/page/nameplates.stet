// A label under each ledge, which says whose it is and what she's up to.
import browser
import icons { Icon }
import shading { Vec2, vec2 }
import ../life/colony { Colony }
import ../life/report { Score }
import ../rules/layout { MotherId }
import ./game
import ./parts { Star, Swatch }
import ./placing
import ./viewer
import ./viewpoint
import ./words

// A nameplate is never clipped, so it says less where there's less room. `plain` leaves her
// temperament to its color, and `brief` also has short words and pictures. `ems` is the room that
// the longest needs, with some to spare for a wider font.
table Wording | ems: F32 {
  full        | 26
  plain       | 21
  brief       | 0
}

pub view Nameplates() {
  live font_size = shading.clamp(viewpoint.camera.scale() * 1.55, 10, 17)
  live wording = wording_for(placing.room * viewpoint.camera.scale() / @font_size)

  <div class="nameplates" class.brief={@wording == :brief} style.font-size="{@font_size}px">
    for id in 0..layout.mother_count { <Nameplate id={id} wording={@wording}/> }
  </div>
}

fn wording_for(ems: F32) -> Wording {
  Wording.all.first_where(wording => wording.ems <= ems) else :brief
}

// It steps aside for a supply. If it can't get clear, it loses its backing.
view Nameplate(id: MotherId, wording: Wording) {
  var pixels = Vec2.zero()
  live spot = placing.spot_for(
    id,
    @pixels / viewpoint.camera.scale(),
    game.colony.wall.supplies,
    viewpoint.camera.view(),
  )
  live point = viewpoint.camera.point_over(@spot.at)
  live name = game.colony.mothers[id].name
  live temperament = game.colony.mothers[id].mind.temperament
  live status = words.status(game.colony, game.colony.mothers[id])
  live score = score_so_far(game.colony, id)

  fn follow_size(plate: HTMLElement) {
    ResizeObserver(_ => @pixels = vec2(F32(plate.offset_width), F32(plate.offset_height)))
      .observe(plate, box: :border_box)
  }

  <button
    type="button"
    class="plain nameplate"
    class.see-through={@spot.is_over_supply}
    style.left="{@point.x}px"
    style.top="{@point.y}px"
    aria-label="About {@name}"
    data-mother="{id}"
    on.mount={follow_size(element)}
    // This is a key's click. A pointer's press goes to the garden.
    on.click={if event.click_count == 0 { viewer.select(:mother(id)) }}
  >
    if game.contest.backed == id {
      <Star hex={@temperament.hex}/>
    } else {
      <Swatch hex={@temperament.hex}/>
    }
    <b>
      if wording == :full { "{@temperament.label} {@name}" } else { "{@name}" }
    </b>
    <span class="doing">
      match (@score, wording) {
        (some(score), :brief) => <Counts score={score}/>
        (some(score), _) => "{words.tally(score)}"
        (none, :brief) => "{@status.short}"
        (none, _) => "{@status.label}"
      }
    </span>
  </button>
}

fn score_so_far(colony: Colony, id: MotherId) -> Score? {
  if not colony.date.is_hatching_day() { return none }
  report.score_of(colony.mothers[id], colony.wall, colony.brood)
}

// ## Counts in pictures

pub type Count = daughters | cuckoos | lost

view Counts(score: Score) {
  <span>"{score.daughters}"<Picture count={:daughters}/></span>
  if score.cuckoos > 0 { <span>"{score.cuckoos}"<Picture count={:cuckoos}/></span> }
  if score.lost > 0 { <span>"{score.lost}"<Picture count={:lost}/></span> }
}

pub view Picture(count: Count) {
  drawing = match count {
    :daughters => icons.heart
    :cuckoos => icons.bug
    :lost => icons.skull
  }

  <Icon name={drawing} class="count count-{count.name}"/>
}
