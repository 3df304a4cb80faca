// The bar along the bottom: what to put out, and how fast time goes.
import icons { Icon }
import extra/zoomable/buttons
import ../rules/cargo { Clay }
import ./camera { closest_zoom }
import ./game { Speed }
import ./parts { IconButton, Swatch }
import ./tools { Tool }
import ./viewer
import ./viewpoint

pub view Toolbar(on.guide, ...div) {
  <div class="toolbar panel" ...>
    <div role="group" aria-label="What a tap does">
      for clay in Clay.all {
        <ToolButton tool={:supply(:pellet(clay))} label="{clay.label} mud">
          <Swatch hex={clay.hex}/>
        </ToolButton>
      }
      <ToolButton tool={:supply(:caterpillar)} label="Caterpillars">
        <Icon name={icons.worm} class="green"/>
      </ToolButton>
      <ToolButton tool={:broom} label="Sweep away"><Icon name={icons.brush_cleaning}/></ToolButton>
    </div>
    <div>
      <IconButton label="Undo" disabled={not game.has_tap_to_undo} on.click={game.undo()}>
        <Icon name={icons.undo_2}/>
      </IconButton>
    </div>
    <div role="group" aria-label="Speed">
      <SpeedButton speed={:paused}><Icon name={icons.pause}/></SpeedButton>
      <SpeedButton speed={:normal}><Icon name={icons.play}/></SpeedButton>
      <SpeedButton speed={:fast}><Icon name={icons.fast_forward}/></SpeedButton>
    </div>
    <div>
      <IconButton
        label="Peek inside the pots"
        aria-pressed={viewer.is_peeking}
        on.click={viewer.toggle_peeking()}
      >
        <Icon name={icons.eye}/>
      </IconButton>
      <IconButton
        label="Last hatching"
        disabled={game.colony.last_report is none}
        on.click={game.show_results()}
      >
        <Icon name={icons.trophy}/>
      </IconButton>
      <IconButton label="Field guide" on.click={on.guide()}>
        <Icon name={icons.book_open}/>
      </IconButton>
    </div>
  </div>
}

pub view ZoomButtons() {
  <div class="zoom">
    <buttons.Buttons
      can_zoom_in={viewpoint.camera.zoom < closest_zoom}
      can_zoom_out={viewpoint.camera.zoom > 1}
      on.zoom={viewpoint.zoom_by(F32(value))}
    />
  </div>
}

// A narrow window has this in place of the zoom buttons.
pub view WholeWallButton() {
  live is_close = viewpoint.camera.zoom > 1

  if @is_close or viewpoint.camera.is_upright() {
    <button type="button" class="whole-wall panel" on.click={viewpoint.toggle_whole_wall()}>
      <Icon name={if @is_close { icons.zoom_out } else { icons.zoom_in }}/>
      if @is_close { "Whole wall" } else { "Close up" }
    </button>
  }
}

view ToolButton(tool: Tool, label: Str, children: view()) {
  <IconButton label={label} aria-pressed={tools.held == tool} on.click={tools.choose(tool)}>
    children()
  </IconButton>
}

view SpeedButton(speed: Speed, children: view()) {
  <IconButton
    label={speed.label}
    aria-pressed={game.speed == speed}
    on.click={game.set_speed(speed)}
  >
    children()
  </IconButton>
}
