import ./samples { Start, Try }

test "a saved ball comes back as it was" {
  work = samples.pattern_work(each(Pattern.all))
  expect json.decode<SavedWork>(json.encode(work.saved())).restored() == work
}

fn expect_to_come_back(shell: Shell) {
  work = samples.grown_work(shell)
  expect json.decode<SavedWork>(json.encode(work.saved())).restored() == work
}

test "a saved shell comes back as it was, after any moves" (start: Start, tries: List<Try>) {
  set_time_limit(120s)
  for shell in start.shells_after(tries) { expect_to_come_back(shell) }
}

test "a saved shell comes back as it was, all through a long run with every tool" {
  set_time_limit(120s)
  starts = samples.every_start()
  seed = each(0..starts.size)
  for shell in starts[seed].shells_after(samples.random_tries(seed, 150)) {
    expect_to_come_back(shell)
  }
}

test "a saved seam comes back the same whichever way the needle made it, and after a cut" {
  (a, b) = each((0, 478), (478, 0))
  tube = moves.apply(
    samples.strip(120),
    each(
      moves.Move.sew(samples.start(a), samples.finish(b)),
      moves.Move.sew(samples.finish(a), samples.start(b)),
    ),
  )
  expect_to_come_back(tube)
  expect_to_come_back(moves.apply(tube, :unpick(each(0, 60, 119))))
}

test "a save that puts a third edge in a seam, or has lost a pose, isn't restored" {
  var crowded = head_start().saved()
  crowded.seams.push(Seam { first: 0, second: 1 })
  expect crowded.restored() is none
  expect SavedWork { ..head_start().saved(), poses: [] }.restored() is none
}

test "two shells are the same however they hang, but not with another dye or pattern" {
  first = head_start().saved()
  expect first.is_same_shell(SavedWork { ..first, poses: [], id: 7, is_pumped: true })

  freehand = SavedWork { ..first, pattern: none }
  expect first.is_same_but_for_pattern(freehand) and not first.is_same_shell(freehand)

  var dyed = copy first
  dyed.scraps[0].dye = :sky
  expect not first.is_same_but_for_pattern(dyed) and not first.is_same_shell(dyed)
}

test "a first visit's shell isn't worth keeping, but the same shell is if it came by a swap" {
  expect not head_start().saved().is_unfinished()
  expect Work { ..head_start(), id: 1 }.saved().is_unfinished()
}
