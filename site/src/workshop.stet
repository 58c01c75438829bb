// The screen on which a shell is sewn.
import icons { Icon }
import ./bench
import ./ledger { Ledger }
import ./mat { Mat }
import ./toolbox { Toolbox }
import ./words

live advice = match (bench.move, bench.outcome) {
  (some(move), some(:allowed(sewn))) =>
    words.for_move(move, bench.shell, sewn) + words.for_straying(move, bench.marks else Map())
  (_, some(:refused(refusal))) => words.for_refusal(refusal)
  else => "There are no open edges left."
}

pub view Workshop() {
  <main class="workshop">
    <Toolbox/>
    <section class="stage" aria-label="Cutting mat">
      <p
        class="advice"
        class.refused={bench.outcome is some(:refused(_))}
        class.shaking={bench.refuse.running}
        role="status"
      >
        {@advice}
      </p>
      <Mat/>
      <Controls/>
    </section>
    <Ledger/>
  </main>
}

view Controls() {
  <div class="controls">
    <button
      class="icon"
      aria-label="Undo"
      data-tip="Undo"
      disabled={not bench.history.can_undo()}
      on.click={bench.step_back()}
    >
      <Icon name={icons.undo_2}/>
    </button>
    <div class="row">
      <button
        class="icon"
        aria-label="Turn left"
        data-tip="Turn left"
        disabled={bench.aim is none}
        on.click={bench.step_aim(1)}
      >
        <Icon name={icons.chevron_left}/>
      </button>
      <button class="act" disabled={bench.aim is none} on.click={bench.use_tool()}>
        if bench.aim is some(:corner(_)) { "Pinch" } else { "Stitch" }
      </button>
      <button
        class="icon"
        aria-label="Turn right"
        data-tip="Turn right"
        disabled={bench.aim is none}
        on.click={bench.step_aim(-1)}
      >
        <Icon name={icons.chevron_right}/>
      </button>
    </div>
    <button
      class="icon"
      aria-label="Redo"
      data-tip="Redo"
      disabled={not bench.history.can_redo()}
      on.click={bench.step_forward()}
    >
      <Icon name={icons.redo_2}/>
    </button>
  </div>
}
