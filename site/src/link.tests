import ./samples { Start, Try }

fn expect_to_arrive(shell: Shell, pattern: Pattern?) {
  code = code_for(shell, pattern)
  expect work_in(code) == Work { shell, poses: [], pattern, is_pumped: false }
  expect "#{code}".size <= 2000 and code.bytes.all(it => it is 'a'..='z' | '0'..='9')
}

test "a link opens as the shell that was shared, after any moves" (
  start: Start,
  tries: List<Try>,
  pattern: Pattern?,
) {
  set_time_limit(120s)
  for shell in start.shells_after(tries) { expect_to_arrive(shell, pattern) }
}

test "a link opens as the shell that was shared, all through a long run with every tool" {
  set_time_limit(120s)
  starts = samples.every_start()
  seed = each(0..starts.size)
  for shell in starts[seed].shells_after(samples.random_tries(seed, 60)) {
    expect_to_arrive(shell, none)
  }
}

test "the largest shells fit in a link" {
  set_time_limit(120s)
  expect_to_arrive(
    each(samples.sheet(:hexagon, 120), samples.open_tube(120), samples.tangle(120, 1)),
    Pattern.carnival,
  )
}

// Every shape and every dye, in a strip.
fn motley() -> Shell {
  var shell = Shell(Scrap { shape: :triangle, dye: :cream })
  for i in 1..7 {
    shell.attach(shell.edges.size - 2, Scrap { shape: Shape.all[i % 4], dye: Dye.all[i] })
  }

  shell
}

// A link with a good checksum, as someone might forge it.
fn forged(body: Str) -> Text { "shell1{body}{checksum(body)}" }

test "a link that has been sent goes on opening" {
  code = "shell100070600050a0f0g0l0q010305070a0c0g0i0j0l0n0p65e5c4a7"
  shell = (work_in(code) else panic("it doesn't open")).shell
  expect shell == motley() and code_for(shell, none) == code
  expect shell.panels.map(it => "{it.dye.name} {it.shape.name}").join(", ")
    == "cream triangle, tan square, brick pentagon, mustard hexagon, olive triangle, sky square, coal pentagon"

  patterns =
    "123456789a".bytes.map(it => work_in(forged("0{Char(it)}010000"))?.pattern?.name else "")
  expect patterns.join(" ") == "samosa dice diamond dozen lantern gem quilt star football carnival"
}

test "a link that has lost its end, or a character, or has one changed or added, holds no shell" {
  code = code_for(motley(), Pattern.dice)
  for at in 0..code.size {
    (before, after) = (code.first_bytes(at), code.bytes[at + 1..].utf8_lossy())
    expect work_in(before) is none and work_in(before + after) is none
    for other in "0123456789abcdefghijklmnopqrstuvwxyzA.% é".chars {
      changed = "{before}{other}{after}"
      expect (work_in(changed) is none) == (changed != code)
      expect work_in("{code}{other}") is none
    }
  }
}

test "a forged link has to pass the rules" {
  expect work_in(forged("00020101010004")) is not none
  body = each(
    "",
    "000000",                // No panel.
    "0b010001",              // No such pattern.
    "0001000s",              // No such dye.
    "0001000z",              // No such digit.
    "000100010",             // Half a number.
    "00vvvv01",              // Fewer numbers than it says.
    "0001000101",            // More.
    "0002000101",            // A loose panel.
    "000101010004",          // A seam to a panel that isn't there.
    "0002010101vv04",        // No such edge.
    "000101010002",          // A panel that's sewn to itself.
    "00030201010100040008",  // Three edges in a seam.
  )
  expect work_in(forged(body)) is none
}

test "a forged link can't overfill the bag" {
  set_time_limit(120s)
  panels = each(120, 121)
  var numbers: List<Number> = [0, panels, panels - 1]
  for _ in 0..panels { numbers.push(1) }
  for i in 1..panels { numbers.extend([4 * i - 2, 4 * i]) }
  expect (work_in(forged(digits_for(numbers))) is none) == (panels == 121)
}

test "other text holds no shell" (text: Text) {
  expect work_in(text) is none and work_in("shell1{text}") is none
}

test "if a link with one number forged opens, it's as just what it held, and can be hung" {
  set_time_limit(120s)
  var numbers = numbers_for(each(motley(), samples.open_tube(4), samples.cube()), none), opened = 0
  for at in 0..numbers.size {
    for number in 0..40 {
      was = replace(edit numbers[at], number)
      code = forged(digits_for(numbers))
      numbers[at] = was
      found = work_in(code) else continue
      expect code_for(found.shell, found.pattern) == code
      expect found.hung().poses.size == found.shell.panels.size
      if number != was { opened += 1 }
    }
  }

  expect opened > 0
}
