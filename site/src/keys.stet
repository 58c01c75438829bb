// The keyboard's shortcuts at the bench.
import widgets/shortcuts { Command }
import ./aiming { Tool }
import ./bench
import ./cobbler
import ./leather { Shape }

pub type Order = pick_shape(Shape) | pick_tool(Tool) | turn(Int) | use_tool | hint | undo | redo

pub const commands: List<Command<Order>> = [
  Command { id: :pick_shape(:triangle), label: "Triangle", keys: "3" },
  Command { id: :pick_shape(:square), label: "Square", keys: "4" },
  Command { id: :pick_shape(:pentagon), label: "Pentagon", keys: "5" },
  Command { id: :pick_shape(:hexagon), label: "Hexagon", keys: "6" },
  Command { id: :pick_tool(:needle), label: "Needle", keys: "n" },
  Command { id: :pick_tool(:scissors), label: "Scissors", keys: "x" },
  Command { id: :pick_tool(:brush), label: "Brush", keys: "b" },
  Command { id: :turn(1), label: "Turn left", keys: "left" },
  Command { id: :turn(-1), label: "Turn right", keys: "right" },
  Command { id: :use_tool, label: "Stitch, or use the tool", keys: "s" },
  Command { id: :hint, label: "Hint", keys: "h" },
  Command { id: :undo, label: "Undo", keys: "mod+z" },
  Command { id: :redo, label: "Redo", keys: "mod+shift+z" },
]

var listener = shortcuts.Listener()

pub fn press(event: KeyEvent) {
  order = @listener.press(event, commands) else return
  match order {
    :pick_shape(shape) => bench.pick_shape(shape)
    :pick_tool(tool) => bench.pick_tool(tool)
    :turn(step) => bench.step_aim(step)
    :use_tool => bench.use_tool()
    :hint => _ = cobbler.hint()
    :undo => bench.step_back()
    :redo => bench.step_forward()
  }
}
