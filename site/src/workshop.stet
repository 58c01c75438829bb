// The screen on which a shell is sewn.
import icons
import ./bench
import ./icon_button { IconButton }
import ./ledger { Ledger }
import ./mat { Mat }
import ./toolbox { Toolbox }
import ./words

live advice = match (bench.move, bench.outcome) {
  (some(move), some(:allowed(sewn))) =>
    words.for_move(move, bench.shell, sewn) + words.for_straying(move, bench.marks else Map())
  (_, some(:refused(refusal))) => words.for_refusal(refusal)
  _ if bench.threaded is not none =>
    "Pick the eyelet that should meet this one. Pick this edge again to pull the thread out."
  _ if bench.aim is not none =>
    "The needle joins any two open edges. Thread it through an eyelet on the first."
  else => "There are no open edges left."
}

live verb = match bench.aim {
  some(:corner(_)) => "Pinch"
  some(:eyelet(_)) if bench.threaded is none => "Thread"
  some(:eyelet(_)) if bench.move is none => "Pull out"
  some(:panel(_)) => if bench.tool == :scissors { "Cut out" } else { "Dye it" }
  else => "Stitch"
}

pub view Workshop() {
  <main class="workshop">
    <Toolbox/>
    <section class="stage" aria-label="Cutting mat">
      <p
        class="advice"
        class.refused={bench.outcome is some(:refused(_))}
        class.shaking={bench.refuse.running}
        role="status"
      >
        {@advice}
      </p>
      <Mat/>
      <Controls/>
    </section>
    <Ledger/>
  </main>
}

view Controls() {
  live is_idle = bench.aim is none

  <div class="controls">
    <IconButton
      label="Undo"
      icon={icons.undo_2}
      disabled={not bench.history.can_undo()}
      on.click={bench.step_back()}
    />
    <div class="row">
      <IconButton
        label="Turn left"
        icon={icons.chevron_left}
        disabled={@is_idle}
        on.click={bench.step_aim(1)}
      />
      <button class="act" disabled={@is_idle} on.click={bench.use_tool()}>{@verb}</button>
      <IconButton
        label="Turn right"
        icon={icons.chevron_right}
        disabled={@is_idle}
        on.click={bench.step_aim(-1)}
      />
    </div>
    <IconButton
      label="Redo"
      icon={icons.redo_2}
      disabled={not bench.history.can_redo()}
      on.click={bench.step_forward()}
    />
  </div>
}
