// The keyboard's shortcuts at the bench.
import vectors { vec2 }
import widgets/shortcuts { Command }
import ./aiming { Tool }
import ./cobbler
import ./geometry { V2 }
import ./hand
import ./leather { Shape }
import ./mat
import ./swapping

pub type Order =
  | pick_shape(Shape)
  | pick_tool(Tool)
  | turn(Int)
  | use_tool
  | hint
  | undo
  | redo
  | zoom(F64)
  | drag(V2)

// Each does what a drag of that many pixels would. They work at the pump too.
pub const drags: List<Command<Order>> = [
  Command { id: :drag(vec2(-40.0, 0.0)), label: "Roll it left", keys: "shift+left" },
  Command { id: :drag(vec2(40.0, 0.0)), label: "Roll it right", keys: "shift+right" },
  Command { id: :drag(vec2(0.0, -40.0)), label: "Roll it up", keys: "shift+up" },
  Command { id: :drag(vec2(0.0, 40.0)), label: "Roll it down", keys: "shift+down" },
]

const work_keys: List<Command<Order>> = [
  Command { id: :pick_shape(:triangle), label: "Triangle", keys: "3" },
  Command { id: :pick_shape(:square), label: "Square", keys: "4" },
  Command { id: :pick_shape(:pentagon), label: "Pentagon", keys: "5" },
  Command { id: :pick_shape(:hexagon), label: "Hexagon", keys: "6" },
  Command { id: :pick_tool(:needle), label: "Needle", keys: "n" },
  Command { id: :pick_tool(:scissors), label: "Scissors", keys: "x" },
  Command { id: :pick_tool(:brush), label: "Brush", keys: "b" },
  Command { id: :turn(1), label: "Turn left", keys: "left" },
  Command { id: :turn(-1), label: "Turn right", keys: "right" },
  Command { id: :use_tool, label: "Stitch, or use the tool", keys: "s" },
  Command { id: :hint, label: "Hint", keys: "h" },
  Command { id: :undo, label: "Undo", keys: "mod+z" },
  Command { id: :redo, label: "Redo", keys: "mod+shift+z" },
  Command { id: :zoom(1.25), label: "Zoom in", keys: "plus" },
  Command { id: :zoom(0.8), label: "Zoom out", keys: "-" },
]

pub const commands = work_keys + drags

// Many keyboards need Shift for a plus. The help page doesn't list that twice.
const shifted_plus = Command { id: Order.zoom(1.25), label: "Zoom in", keys: "shift+plus" }

var listener = shortcuts.Listener()

pub fn press(event: KeyEvent) {
  order = @listener.press(event, commands + [shifted_plus]) else return
  match order {
    :pick_shape(shape) => hand.pick_shape(shape)
    :pick_tool(tool) => hand.pick_tool(tool)
    :turn(step) => hand.step_aim(step)
    :use_tool => hand.use_tool()
    :hint => cobbler.ask(:hint)
    :undo => swapping.undo()
    :redo => swapping.redo()
    :zoom(factor) => mat.zoom_by(factor)
    :drag(by) => mat.drag(by)
  }
}
