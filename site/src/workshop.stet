// The screen on which a shell is sewn.
import icons
import ./asking { Offer }
import ./bench
import ./hand
import ./history
import ./icon_button { IconButton }
import ./ledger { Ledger }
import ./mat { Mat }
import ./sharing
import ./swapping
import ./toolbox { Toolbox }
import ./words

live advice = match (hand.move, hand.outcome) {
  (some(move), some(:allowed(sewn))) => words.for_move(move, bench.shell, sewn)
    + words.for_straying(move, bench.shell, bench.marks else Map())
  (_, some(:refused(refusal))) => words.for_refusal(refusal)
  _ if hand.threaded is not none =>
    "Pick the eyelet that should meet this one. Pick this edge again to pull the thread out."
  _ if hand.aim is not none =>
    "The needle joins any two open edges. Thread it through an eyelet on the first."
  _ if bench.is_ball => "It’s a ball! Dye it with the brush if you like, then pump it up."
  else => "It’s closed, but its sum isn’t 2. You’ve sewn a doughnut, and that’s no ball."
}

live verb = match hand.aim {
  some(:corner(_)) => "Pinch"
  some(:eyelet(_)) if hand.threaded is none => "Thread"
  some(:eyelet(_)) if hand.move is none => "Pull out"
  some(:panel(_)) => if hand.tool == :scissors { "Cut out" } else { "Dye it" }
  else => "Stitch"
}

pub view Workshop(on.pump) {
  <main class="workshop">
    <Toolbox/>
    <section class="stage" aria-label="Cutting mat">
      <p
        class="advice"
        class.refused={hand.outcome is some(:refused(_))}
        class.shaking={hand.refuse.running}
        role="status"
      >
        {@advice}
      </p>
      <Mat/>
      if not history.can_undo and hand.tool == :scrap and not bench.is_ball {
        <p class="first-tip">"Pick a scrap, then click an open edge. Drag to look round."</p>
      }
      <div role="status">
        if sharing.is_from_friend { <p class="greeting">"A friend sent you this shell."</p> }
      </div>
      <Offer/>
      <Controls on.pump={on.pump()}/>
    </section>
    <Ledger/>
  </main>
}

view Controls(on.pump) {
  <div class="controls">
    <IconButton
      label="Undo"
      icon={icons.undo_2}
      disabled={not history.can_undo}
      on.click={swapping.undo()}
    />
    <div class="row">
      if hand.aim is not none {
        <IconButton label="Turn left" icon={icons.chevron_left} on.click={hand.step_aim(1)}/>
        <button class="act" on.click={hand.use_tool()}>{@verb}</button>
        <IconButton label="Turn right" icon={icons.chevron_right} on.click={hand.step_aim(-1)}/>
      }
      if bench.is_ball {
        <button class="act" autofocus on.click={on.pump()}>"Pump it up"</button>
      }
    </div>
    <IconButton
      label="Redo"
      icon={icons.redo_2}
      disabled={not history.can_redo}
      on.click={swapping.redo()}
    />
  </div>
}
