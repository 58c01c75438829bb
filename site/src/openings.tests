import ./patterns { Pattern }
import ./rehearsal { Rehearsal }
import ./samples { followed }

fn drafts_of(shell: Shell, is_kept: [Bool]) -> List<Draft> {
  var effort = Effort()
  drafts(shell, is_kept, 10, edit effort)
}

// The first few panels are always in one piece.
fn first_panels(shell: Shell, count: Size) -> List<Bool> {
  List.filled_by(shell.panels.size, panel => panel < count)
}

test "the smoothest way to close a football's hole is with the panel that was there" {
  ball = Pattern.football.finished()
  draft = drafts_of(ball, first_panels(ball, 31))[0]
  expect draft.cuts() == 1 and draft.sharpness == 60 * 12 * 12
  expect draft.stitches is [:add(_, scrap)] and scrap.shape == ball.panels[31].shape
}

test "a doughnut has no draft until its handle is cut" {
  shell = samples.doughnut()
  expect drafts_of(shell, first_panels(shell, each(8, 9))).is_empty()
  expect not drafts_of(shell, first_panels(shell, each(3, 6))).is_empty()
}

test "a draft takes no more panels than the bag has" {
  shell = samples.sheet(:hexagon, 120)
  expect drafts_of(shell, first_panels(shell, 120)).is_empty()
}

test "by the real rules, every draft makes a ball that's just as sharp as it says" {
  set_time_limit(120s)
  starts = samples.every_start()
  var tried = 0
  for seed, start in starts {
    shells = start.shells_after(samples.random_tries(seed, 60))
    for at in 0..shells.size by 6 {
      shell = shells[at]
      for count in [shell.panels.size, shell.panels.size.ceil_div(2)] {
        for draft in drafts_of(shell, first_panels(shell, count)) {
          var rehearsal = Rehearsal(shell, draft)
          ball = rehearsal.finish() else panic("the draft makes no ball")
          expect followed(shell, rehearsal.moves) == ball.shell
          expect corners.all(ball.shell).sum(it => it.missing * it.missing) == draft.sharpness
          tried += 1
        }
      }
    }
  }

  expect tried > 1000
}
