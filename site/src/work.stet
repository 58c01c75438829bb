// A piece of work: what Undo brings back, and what the browser keeps.
import json { Json }
import ./census
import ./drape { Drape }
import ./geometry { Pose }
import ./inflation
import ./leather { Scrap }
import ./moves
import ./patterns { Pattern }
import ./shell { Seam, Shell, next_seam_is_allowed, no_panel_is_left_over }

// A swap gives the new work a higher id than the last, so only the work of a first visit has this.
// A save from before there were ids is read as having it too.
const first_visit_id = 0

pub data Work {
  shell: Shell,
  poses: List<Pose>,
  pattern: Pattern?,
  // Sewing keeps this, and whatever takes the work's place on the bench has another.
  id: Int = 0,
  // It's a ball that hasn't changed since it was pumped.
  is_pumped: Bool = false,
}

// A shell is saved as the stitches that made it, so what's read back has to pass the same rules.
pub data SavedWork {
  scraps: List<Scrap> = [],
  seams: List<Seam> = [],
  poses: List<Pose> = [],
  pattern: Pattern? = none,
  id: Int = 0,
  // Older saves don't say.
  is_pumped: Bool? = none,
}

pub SavedWork is Json

// A first visit begins with a little of a football, which is already curling.
pub fn head_start() -> Work {
  var shell = Shell(leather.usual_scrap(:pentagon))
  for edge in 1..5 {
    shell = moves.try_apply(shell, :add(edge, leather.usual_scrap(:hexagon)))
      else panic("a football begins this way")
  }

  Work { poses: drape.grown(shell, []).poses, shell, pattern: Pattern.football, id: first_visit_id }
}

// How it hangs when it's put on the bench.
pub fn Work.hung(self) -> Drape {
  hung = drape.grown(@shell, @poses)
  if census.as_ball(@shell) is some(ball) { inflation.shaken_out(ball, hung) } else { hung }
}

pub fn Work.saved(self) -> SavedWork {
  SavedWork {
    scraps: @shell.panels.map(panel => panel.scrap()),
    seams: @shell.seams,
    poses: @poses,
    pattern: @pattern,
    id: @id,
    is_pumped: @is_pumped,
  }
}

// The same panels, dyes, seams and pattern, sewn in the same order. The shelf counts two such
// shells as one, however they hang.
pub fn SavedWork.is_same_shell(self, other: SavedWork) -> Bool {
  claim result == (@scraps == other.scraps and @seams == other.seams and @pattern == other.pattern)

  @is_same_but_for_pattern(other) and @pattern == other.pattern
}

// Dyes still count, since a scrap is a shape and its dye.
pub fn SavedWork.is_same_but_for_pattern(self, other: SavedWork) -> Bool {
  @scraps == other.scraps and @seams == other.seams
}

// Whether it has sewing that belongs on the shelf while the bench is wanted for something else.
pub fn SavedWork.is_unfinished(self) -> Bool {
  // The same five panels are worth keeping if the player sewed them, or a friend sent them.
  is_untouched = @id == first_visit_id and @is_same_shell(head_start().saved())
  @scraps.size > 1 and not is_untouched and @is_pumped != true
}

// Sews a shell again. It's none if the rules refuse any of it.
pub fn sewn_again(scraps: [Scrap], seams: [Seam]) -> Shell? {
  claim every original: Shell {
    if is_made_of(original, scraps, seams) {
      result is some(again) and again.panels == original.panels and again.seams == original.seams
    }
  }

  var shell = Shell(try scraps.first())
  for at, seam in seams {
    invariant shell.seams.size == at
    invariant every original: Shell {
      if is_made_of(original, scraps, seams) { shell.is_start_of(original) }
    }

    prove every original: Shell {
      if is_made_of(original, scraps, seams) { shell.can_follow(original) }
    } by {
      next_seam_is_allowed(shell, original)
    }

    if seam.second == shell.edges.size {
      shell.attach(seam.first, try scraps.get(shell.panels.size)) catch _ { return none }
    } else {
      shell.join(seam.first, seam.second) catch _ { return none }
    }
  }

  prove every original: Shell {
    if is_made_of(original, scraps, seams) { shell.panels == original.panels }
  } by {
    no_panel_is_left_over(shell, original)
  }

  shell
}

pub spec fn is_made_of(shell: Shell, scraps: [Scrap], seams: [Seam]) -> Bool {
  shell.seams == seams and shell.panels.size == scraps.size and every index, panel in shell.panels {
    panel.shape == scraps[index].shape and panel.dye == scraps[index].dye
  }
}

pub fn SavedWork.restored(self) -> Work? {
  shell = try sewn_again(@scraps, @seams)
  if @poses.size != shell.panels.size or not @poses.all(is_sound) { return none }
  Work { shell, poses: @poses, pattern: @pattern, id: @id, is_pumped: @is_pumped == true }
}

// A save that the rules refuse counts as unreadable, so that the browser sets a copy aside.
pub fn from_text(text: Str) -> SavedWork? {
  saved = try json.try_decode<SavedWork>(text)
  if saved.restored() is none { none } else { saved }
}

fn is_sound(pose: Pose) -> Bool {
  pose.at.length() < 1_000_000.0 and pose.turn.parts.sum(part => part * part).is_near(1.0, 0.01)
}
