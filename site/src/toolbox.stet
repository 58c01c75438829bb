// The scraps, dyes and tools to pick from.
import icons { Icon }
import ./aiming { Tool }
import ./canvas
import ./geometry
import ./hand
import ./leather { Dye, Shape }

pub view Toolbox() {
  <aside class="toolbox" aria-label="Toolbox">
    <h2>"Scraps"</h2>
    <div class="scraps" role="group" aria-label="Scraps">
      for shape in Shape.all {
        <button
          class="plain tile"
          aria-label={shape.label}
          aria-pressed={hand.tool == :scrap and hand.shape == shape}
          on.click={hand.pick_shape(shape)}
        >
          <ShapeIcon shape={shape} dye={hand.dyes[Int(shape)]}/>
          <span>{shape.label}</span>
          <small>"{shape.angle}°"</small>
        </button>
      }
    </div>
    <h2>"Dye"</h2>
    <div class="dyes" role="group" aria-label="Dye">
      for dye in Dye.all {
        <button
          class="plain"
          aria-label={dye.label}
          data-tip={dye.label}
          aria-pressed={hand.dye == dye}
          on.click={hand.pick_dye(dye)}
          style.background-color="rgb({dye.red} {dye.green} {dye.blue})"
        ></button>
      }
    </div>
    <h2>"Tools"</h2>
    <div class="tools" role="group" aria-label="Tools">
      <ToolButton tool={:needle} icon={icons.spool} label="Needle" purpose="Join two edges"/>
      <ToolButton
        tool={:scissors}
        icon={icons.scissors}
        label="Scissors"
        purpose="Cut a panel out"
      />
      <ToolButton tool={:brush} icon={icons.paintbrush} label="Brush" purpose="Dye a sewn panel"/>
    </div>
  </aside>
}

view ToolButton(tool: Tool, icon: icons.Drawing, label: Str, purpose: Str) {
  <button
    class="plain tile"
    aria-label={label}
    aria-pressed={hand.tool == tool}
    on.click={hand.pick_tool(tool)}
  >
    <Icon name={icon}/>
    <span>{label}</span>
    <small>{purpose}</small>
  </button>
}

pub view ShapeIcon(shape: Shape, dye: Dye) {
  live outline = List
    .filled_by(shape.sides, i => {
      corner = geometry.flat_corner(shape, i).normalize_or_zero() * 20.0
      "{corner.x.to_fixed(1)},{(-corner.y).to_fixed(1)}"
    })
    .join(" ")

  <svg viewBox="-22 -22 44 42" aria-hidden="true">
    <polygon
      points={@outline}
      fill="rgb({dye.red} {dye.green} {dye.blue})"
      stroke={canvas.ink}
      stroke-linejoin="round"
    />
    <polygon
      points={@outline}
      transform="scale(0.72)"
      fill="none"
      stroke={canvas.thread_for(dye)}
      stroke-width="1.5"
      stroke-dasharray="3 3"
    />
  </svg>
}
