// Keyboard shortcuts.
import shading { Vec2, vec2 }
import widgets/shortcuts { Command }
import ../rules/cargo { Clay }
import ./cross
import ./game { Speed }
import ./tools { Tool }
import ./viewer

pub type Order = hold(Tool) | undo | toggle(Speed) | steer(Vec2) | peek | deselect

var listener = shortcuts.Listener()

pub fn commands() -> List<Command<Order>> {
  var all = List<Command<Order>>()
  for k, clay in Clay.all {
    all.push(Command {
      id: :hold(:supply(:pellet(clay))),
      label: "{clay.label} mud",
      keys: "{k + 1}",
    })
  }

  all.push(Command { id: :hold(:supply(:caterpillar)), label: "Caterpillars", keys: "c" })
  all.push(Command { id: :hold(:broom), label: "Sweep away", keys: "s" })
  all.push(Command { id: :undo, label: "Undo", keys: "z" })
  all.push(Command { id: :steer(vec2(-1, 0)), label: "Move the cross left", keys: "left" })
  all.push(Command { id: :steer(vec2(1, 0)), label: "Move the cross right", keys: "right" })
  all.push(Command { id: :steer(vec2(0, -1)), label: "Move the cross up", keys: "up" })
  all.push(Command { id: :steer(vec2(0, 1)), label: "Move the cross down", keys: "down" })
  all.push(Command { id: :toggle(:paused), label: "Pause", keys: "p" })
  all.push(Command { id: :toggle(:fast), label: "Hurry", keys: "h" })
  all.push(Command { id: :peek, label: "Peek inside the pots", keys: "i" })
  all.push(Command { id: :deselect, label: "Put the card away", keys: "escape" })
  all
}

pub fn press(event: KeyEvent) {
  order = @listener.press(event, commands()) else return
  match order {
    :hold(tool) => tools.choose(tool)
    :undo => game.undo()
    :toggle(speed) => game.set_speed(if game.speed == speed { :normal } else { speed })
    :steer(heading) => {
      cross.move(heading)

      // Enter then goes to the wall, and not to the button that was pressed last.
      Window.focus("wall")
    }
    :peek => viewer.toggle_peeking()
    :deselect => viewer.select(none)
  }
}
